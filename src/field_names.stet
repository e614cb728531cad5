// Fits the fields' names into a few columns, so that each can still be told from the others.
import unicode
import ./farm { Farm, FieldId }

// It goes before the name of a field that a split or a join made.
pub const heir_mark = "↳"

const word_breaks = ascii_set(" +-_/,")

type Name { text: Text, folded: Text }

// The names of the fields that have a row, in the table's order.
pub type FieldNames { by_field: Map<FieldId, Name> }

// Some of a name's bytes.
type Span { from: Int, to: Int }

pub fn FieldNames.new(farm: Farm, listed: [FieldId]) -> FieldNames {
  FieldNames {
    by_field: Map.of(listed, id => {
      text = farm.fields[id].name
      (id, Name { text, folded: fold(text) })
    }),
  }
}

// The result is wider than `width` only if it's a row's number, which is never cut.
pub fn FieldNames.fit(self, id: FieldId, width: Int) -> Text {
  name = @by_field[id].text
  others = @by_field.filter_map((_, other) => if other.text == name {
    none
  } else {
    some(other.folded[..])
  })

  shown = if unicode.display_width(name) <= width {
    some(name)
  } else {
    telling_cut(name, others, width)
  }

  if shown is some(text) and not passes_for_heir(text, others) { return text }

  // Adding the count of rows gives a number that no other row can have.
  var number = (@by_field.position(id) else panic("the field has a row")) + 1
  while others.any(other => other.ends_with("#{number}")) { number += @by_field.size }
  tag = "#{number}"
  "{unicode.truncate(name, max(width - tag.size, 0))}{tag}"
}

// Capitals aren't enough to tell two names apart, and nor is how an accent was typed.
fn fold(text: Str) -> Text { unicode.fold_simple(unicode.nfc(text)) }

// A name that was typed with the mark could read like the row of a field that has it.
fn passes_for_heir(shown: Str, others: [Str]) -> Bool {
  shown.strip_prefix("{heir_mark} ") is some(rest) and could_be_any(rest, others)
}

// Returns whether it could be one of those names, if each "…" may stand for anything.
fn could_be_any(shown: Str, others: [Str]) -> Bool {
  folded = fold(shown)
  pieces = folded.split_text("…").list()
  others.any(other => has_pieces(other, pieces))
}

// Returns whether the name begins with the first piece, ends with the last, and has the rest
// between.
fn has_pieces(name: Str, pieces: [Str]) -> Bool {
  var rest = name.strip_prefix(pieces[0]) else return false
  if pieces.size == 1 { return rest.is_empty() }
  rest = rest.strip_suffix(pieces[pieces.size - 1]) else return false
  for piece in pieces[1..pieces.size - 1] {
    at = rest.find_bytes(piece) else return false
    rest = rest[at + piece.size..]
  }

  true
}

// Returns the most readable cut of a name that couldn't be any of the others, if there's room for
// one.
fn telling_cut(name: Str, others: [Str], width: Int) -> Text? {
  plain = unicode.truncate(name, width)
  if not could_be_any(plain, others) { return plain }

  letters = letters_of(name)
  differences = first_differences(name, letters, others)
  words = words_of(name, letters)
  telling_words =
    words.filter(word => differences.any(at => word.from <= letters[at].from <= word.to))
  nothing = Span { from: 0, to: 0 }
  word_tails = [name.size] + words.last_items(width).reversed().map(word => word.from)
  letter_tails = letters.last_items(width).map(letter => letter.from)

  // Whole words are tried first, and then pieces of words.
  for (middles, tails) in [
    ([nothing] + telling_words, word_tails),
    (telling_words + [nothing], letter_tails),
    (differences.flat_map(at => spans_around(letters, at, width)), word_tails),
  ] {
    for middle in middles {
      for tail in tails {
        shown = cut(name, middle, tail, width) else continue
        if not could_be_any(shown, others) { return shown }
      }
    }
  }

  none
}

// Keeps `middle`, everything from `tail` on, and as much of the start as there's room for. Returns
// none if those don't fit, or a "…" would stand for nothing.
fn cut(name: Str, middle: Span, tail: Int, width: Int) -> Text? {
  if middle.to >= tail { return none }
  (first_kept, ending) = if middle.from == middle.to {
    (tail, "…{name[tail..]}")
  } else {
    (middle.from, "…{name[middle.from..middle.to]}…{name[tail..]}")
  }

  room = try Size.of(width - unicode.display_width(ending))
  start = unicode.truncate(name[..first_kept], room, ellipsis: "")
  if start.size == first_kept { none } else { "{start}{ending}" }
}

// A letter includes its accents.
fn letters_of(name: Str) -> List<Span> {
  var letters = List<Span>()
  for letter in unicode.graphemes(name) {
    from = letters.last()?.to else 0
    letters.push(Span { from, to: from + letter.size })
  }

  letters
}

fn words_of(name: Str, letters: [Span]) -> List<Span> {
  var words = List<Span>()
  for letter in letters {
    if word_breaks.has(name[letter.from]) { continue }
    if words.last()?.to == letter.from {
      words[words.size - 1].to = letter.to
    } else {
      words.push(letter)
    }
  }

  words
}

// Returns the position of each letter at which the name first differs from one of the others, from
// the last such letter back.
fn first_differences(name: Str, letters: [Span], others: [Str]) -> List<Int> {
  var folded = "", ends = List<Int>()
  for letter in letters {
    folded.add(fold(name[letter.from..letter.to]))
    ends.push(folded.size)
  }

  positions = others.map(other => ends.partition_point(end => other.starts_with(folded[..end])))
  Set.of(positions).keys().filter(at => at < letters.size).sorted().reversed()
}

// Returns runs of letters that have that one in the middle, from the longest down.
fn spans_around(letters: [Span], at: Int, width: Int) -> List<Span> {
  var spans = List<Span>()
  for count in reverse 1..width {
    first = max(at - count / 2, 0)
    last = min(first + count, letters.size) - 1
    spans.push(Span { from: letters[first].from, to: letters[last].to })
  }

  spans
}
