// The fitted directory. Whatever proposes a row, it only gets in through `admit`, so the rules that
// the equipment depends on are all here, as claims on Directory.
import ./layout { Field, Layout }

// What the equipment is given. `spares` has only the spare fields that are in use.
pub data Row {
  recipient: Text,
  building: Text,
  unit: Text,
  street: Text,
  town: Text,
  spares: List<Text>,
}

// A delivery point, with each name in full.
pub data Point {
  building: Text,
  unit: Text,
  house_number: Text,
  street: Text,
  town: Text,
  postal_code: Text,
}

// An address in full, and the row that stands for it.
pub data Entry { id: Text, recipient: Text, point: Point, unit_numbers: List<Text>, row: Row }

pub type Refusal = too_long | number_shortened | street_respelled | same_as(id: Text)

// Each Map gives the position of the first entry that has that key.
pub type Directory {
  pub readonly layout: Layout,
  pub readonly entries: List<Entry> = [],
  by_place: Map<Row, Size> = Map(),
  by_row: Map<Row, Size> = Map(),
  by_street: Map<(Text, Text), Size> = Map(),
}
  // No field is too long, and no number is shortened.
  claim every entry in @entries { fits(@layout, entry.row) and keeps_numbers(entry) }

  // Two delivery points never come out identical, even if their recipients are ignored.
  claim every a in @entries, b in @entries {
    if a.point != b.point { place(a.row) != place(b.row) }
  }

  // Nor do two recipients.
  claim every a in @entries, b in @entries {
    if a.recipient != b.recipient { a.row != b.row }
  }

  // A street is spelled one way within its town.
  claim every a in @entries, b in @entries {
    if a.point.town == b.point.town and a.point.street == b.point.street {
      street_spelling(a) == street_spelling(b)
    }
  }

  // The Maps miss no entry, and lead to the right ones.
  claim every entry in @entries {
    @by_place.has(place(entry.row)) and @by_row.has(entry.row) and @by_street.has(street_of(entry))
  }
  claim every key, at in @by_place { at < @entries.size and place(@entries[at].row) == key }
  claim every key, at in @by_row { at < @entries.size and @entries[at].row == key }
  claim every key, at in @by_street { at < @entries.size and street_of(@entries[at]) == key }

pub fn Directory.new(layout: Layout) -> Directory { Directory { layout } }

// Adds the entry, or fails with the rule that it would break.
pub fn Directory.admit(edit self, entry: Entry) {
  claim @entries == if succeeds { old @entries + [entry] } else { old @entries }
  claim @layout == old @layout

  if not fits(@layout, entry.row) { fail Refusal.too_long }
  if not keeps_numbers(entry) { fail Refusal.number_shortened }

  street = street_of(entry)
  if @by_street.get(street) is some(at)
      and street_spelling(@entries[at]) != street_spelling(entry) {
    fail Refusal.street_respelled
  }

  entry_place = place(entry.row)
  if @by_place.get(entry_place) is some(at) and @entries[at].point != entry.point {
    fail Refusal.same_as(@entries[at].id)
  }

  if @by_row.get(entry.row) is some(at) and @entries[at].recipient != entry.recipient {
    fail Refusal.same_as(@entries[at].id)
  }

  position = @entries.size
  @entries.push(entry)
  _ = @by_street.get_or_insert(street, position)
  _ = @by_place.get_or_insert(entry_place, position)
  _ = @by_row.get_or_insert(entry.row, position)
}

fn fits(layout: Layout, row: Row) -> Bool {
  row.recipient.char_count() <= layout.recipient
    and row.building.char_count() <= layout.building
    and row.unit.char_count() <= layout.unit
    and row.street.char_count() <= layout.street
    and row.town.char_count() <= layout.town
    and row.spares.size <= layout.spare_count
    and row.spares.all(spare => spare.char_count() <= layout.spare)
}

// Each number has to be there as whole words, so 12 doesn't pass for 1, nor 112 for 12.
fn keeps_numbers(entry: Entry) -> Bool {
  Entry { point, row, .. } = entry
  (point.house_number.is_empty() or "{row.street} ".starts_with("{point.house_number} "))
    and (point.postal_code.is_empty() or " {row.town}".ends_with(" {point.postal_code}"))
    and has_in_order(unit_words(row), entry.unit_numbers)
}

fn unit_words(row: Row) -> List<Text> {
  var unit = row.unit
  for spare in row.spares {
    if spare.strip_prefix(Field.unit.tag) is some(rest) { unit.add(" {rest}") }
  }

  unit.words().map(word => copy word)
}

fn has_in_order(words: [Text], wanted: [Text]) -> Bool {
  var found = 0
  for word in words {
    if wanted.get(found) == word { found += 1 }
  }

  found == wanted.size
}

// The row without its recipient.
fn place(row: Row) -> Row {
  spares = row.spares.filter(spare => not spare.starts_with(Field.recipient.tag))
  Row { ..row, recipient: "", spares }
}

fn street_of(entry: Entry) -> (Text, Text) { (entry.point.town, entry.point.street) }

// The street field without its house number, and the spare fields that continue it.
fn street_spelling(entry: Entry) -> (Text, List<Text>) {
  name = entry.row.street.trim_prefix(entry.point.house_number).trim_start()
  (name, entry.row.spares.filter(spare => spare.starts_with(Field.street.tag)))
}
