// Which older fields a new field's land is shared among, for the crops before its first season.
// The program has no map, so each gets a share in proportion to its acres.
//
// When several fields are joined in one season, the field between one join and the next has no row,
// so its acres can't be corrected. The shares look through it, and go by the fields that were
// joined in. That's rule 10 in NOTES.md.
//
// But if that field had stopped adding up by the time that it was joined again, looking through it
// would change the year's margin at that join, which rule 11 forbids. So a join saves how far the
// new field is out, in `gap_when_joined`. While it's out by just that much, the shares go by the
// two fields that it was made from. A correction changes the gap, and then the saved one doesn't
// count.
part of farm

// How many more acres a joined field has than the fields that were joined into it.
pub type Gap = Acres where it != 0

// The field has to be one that a split or a join made.
pub fn Farm.shared_among(self, field: Field) -> List<FieldId> {
  if field.sources.size == 1 { return field.sources }
  if field.gap_when_joined is some(gap) and @gap_now(field) == gap { return field.sources }
  @joined_into(field)
}

// Returns none if the joined field adds up.
fn Farm.gap_now(self, joined: Field) -> Gap? {
  Gap.of(Acres.units(joined.acres.units - @joined_into(joined).sum(id => @fields[id].acres.units)))
}

// Returns all the fields that were joined into this one in its first season, leaving out those
// between one join and the next.
fn Farm.joined_into(self, joined: Field) -> List<FieldId> {
  var reached = Set.of(joined.sources), found = List<FieldId>(), at = 0
  while at < reached.size {
    id = reached.key_at(at)
    field = @fields[id]
    if field.since == joined.since and field.sources.size > 1 {
      reached.extend(field.sources)
    } else {
      found.push(id)
    }

    at += 1
  }

  found
}
