// The farm's file. Two people may have it open, so a save never replaces a version that this copy
// of the program hasn't seen.
import io
import json
import ./farm { Farm }

// The file holds this farm, which somebody else saved.
pub data ChangedElsewhere { theirs: Farm }

const wait_for_other_saves = 2s

pub fn encode(farm: Farm) -> Text { "{json.pretty(json.encode(farm))}\n" }

// Returns none if there's no such file.
pub fn load(path: Path) -> Farm? {
  contents = io.read(path) catch io.Error { reason: :missing, .. } { return none }
  json.decode_saved<Farm>(contents)
}

// Returns the farm in the file, if it's someone else's. A file that's missing or can't be read has
// no farm to bring in, and is left for the next save to deal with.
pub fn saved_elsewhere(path: Path, ours: Farm, seen: Farm?) -> Farm? {
  // It reads the file, and passes over only a farm that this program has seen or has itself.
  claim load called
  claim every load(_) returned held {
    (result is not none) == (held is some(theirs) and seen != theirs and theirs != ours)
  }

  found = try (load(path) catch _ { none })
  if is_someone_elses(found, ours, seen) { found } else { none }
}

fn is_someone_elses(found: Farm, ours: Farm, seen: Farm?) -> Bool {
  seen != found and found != ours
}

// `seen` is the version that may be replaced.
pub fn save(path: Path, farm: Farm, seen: Farm?) {
  claim never uses files except [io.update]

  io.update(path, wait: wait_for_other_saves, contents => replacement(contents, farm, seen))
}

// Returns what to write over the file's contents.
fn replacement(contents: [u8]?, ours: Farm, seen: Farm?) -> List<u8> {
  // Only a farm that this program has seen is replaced, or one that's the same as ours.
  claim succeeds
    == if contents is some(saved) {
      json.decode_saved<Farm>(saved) returns theirs and (seen == theirs or theirs == ours)
    } else {
      true
    }

  if contents is some(saved) {
    theirs = json.decode_saved<Farm>(saved)
    if is_someone_elses(theirs, ours, seen) { fail ChangedElsewhere { theirs } }
  }

  encode(ours).into_bytes()
}
