// The fitted directory. Whatever proposes a row, it only gets in through `admit`, so the rules that
// the equipment depends on are all here, as claims on Directory.
import unicode
import ./address { Address }
import ./layout { Field, Layout }
import ./lexicon { Lexicon }
import ./words { Words }

// What the equipment is given. `spares` has only the spare fields that are in use.
pub data Row {
  recipient: Text,
  building: Text,
  unit: Text,
  street: Text,
  town: Text,
  spares: List<Text>,
}

// A delivery point, with each name in full.
data Point {
  building: Words,
  unit: Words,
  house_number: Text,
  street: Words,
  town: Words,
  postal_code: Text,
}

// An address, and the row that stands for it. The checks work out all that they need from these.
pub data Entry { id: Text, address: Address, row: Row }

pub type Refusal = too_long | number_shortened | street_respelled | same_as(id: Text)

// Each Map gives the position of the first entry that has that key.
pub type Directory {
  pub readonly layout: Layout,
  pub readonly lexicon: Lexicon,
  pub readonly entries: List<Entry> = [],
  by_place: Map<Row, Size> = Map(),
  by_row: Map<Row, Size> = Map(),
  by_street: Map<(Words, Words), Size> = Map(),
}
  // No field is too long, and no number is shortened.
  claim every entry in @entries { fits(@layout, entry.row) and keeps_numbers(@lexicon, entry) }

  // Two delivery points never come out identical, even if their recipients are ignored.
  claim every a in @entries, b in @entries {
    if point_of(@lexicon, a.address) != point_of(@lexicon, b.address) {
      place(a.row) != place(b.row)
    }
  }

  // Nor do two recipients.
  claim every a in @entries, b in @entries {
    if a.address.recipient != b.address.recipient { a.row != b.row }
  }

  // A street is spelled one way within its town.
  claim every a in @entries, b in @entries {
    if street_of(@lexicon, a.address) == street_of(@lexicon, b.address) {
      street_spelling(a) == street_spelling(b)
    }
  }

  // The Maps miss no entry, and lead to the right ones.
  claim every entry in @entries {
    @by_place.has(place(entry.row))
      and @by_row.has(entry.row)
      and @by_street.has(street_of(@lexicon, entry.address))
  }
  claim every key, at in @by_place { at < @entries.size and place(@entries[at].row) == key }
  claim every key, at in @by_row { at < @entries.size and @entries[at].row == key }
  claim every key, at in @by_street {
    at < @entries.size and street_of(@lexicon, @entries[at].address) == key
  }

pub fn Directory.new(layout: Layout, lexicon: Lexicon) -> Directory {
  Directory { layout, lexicon }
}

// Adds the entry, or fails with the rule that it would break.
pub fn Directory.admit(edit self, take entry: Entry) {
  claim @entries == if succeeds { old @entries + [entry] } else { old @entries }
  claim @layout == old @layout and identical(@lexicon, old @lexicon)

  if not fits(@layout, entry.row) { fail Refusal.too_long }
  if not keeps_numbers(@lexicon, entry) { fail Refusal.number_shortened }

  street = street_of(@lexicon, entry.address)
  if @by_street.get(street) is some(at)
      and street_spelling(@entries[at]) != street_spelling(entry) {
    fail Refusal.street_respelled
  }

  entry_place = place(entry.row)
  if @by_place.get(entry_place) is some(at)
      and point_of(@lexicon, @entries[at].address) != point_of(@lexicon, entry.address) {
    fail Refusal.same_as(@entries[at].id)
  }

  if @by_row.get(entry.row) is some(at)
      and @entries[at].address.recipient != entry.address.recipient {
    fail Refusal.same_as(@entries[at].id)
  }

  position = @entries.size
  _ = @by_street.get_or_insert(street, position)
  _ = @by_place.get_or_insert(entry_place, position)
  _ = @by_row.get_or_insert(entry.row, position)
  @entries.push(entry)
}

fn fits(layout: Layout, row: Row) -> Bool {
  row.recipient.char_count() <= layout.recipient
    and row.building.char_count() <= layout.building
    and row.unit.char_count() <= layout.unit
    and row.street.char_count() <= layout.street
    and row.town.char_count() <= layout.town
    and row.spares.size <= layout.spare_count
    and row.spares.all(spare => spare.char_count() <= layout.spare)
}

// Each number has to be there as whole words, so 12 doesn't pass for 1, nor 112 for 12.
fn keeps_numbers(lexicon: Lexicon, entry: Entry) -> Bool {
  Entry { address, row, .. } = entry
  unit_numbers = address.unit.filter(word => is_unit_number(lexicon, word))
  (address.house_number.is_empty() or "{row.street} ".starts_with("{address.house_number} "))
    and (address.postal_code.is_empty() or " {row.town}".ends_with(" {address.postal_code}"))
    and has_in_order(unit_words(row), unit_numbers)
}

// All of a unit but its unit words is its number. This doesn't ask Lexicon.is_fixed or its helpers,
// which tell the shortener what to leave alone, since one slip would then change both.
fn is_unit_number(lexicon: Lexicon, word: Str) -> Bool {
  is_unit_word = lexicon.is_marker(:unit, word)
    or lexicon.full_words(:unit, word).any(full => lexicon.is_marker(:unit, full))
  is_digits_or_letter(word) or not is_unit_word
}

fn is_digits_or_letter(word: Str) -> Bool {
  word.chars.any(c => unicode.is_digit(c))
    or (word.char_count() == 1 and word.chars.any(c => unicode.is_letter(c)))
}

fn unit_words(row: Row) -> List<Text> {
  var unit = row.unit
  for spare in row.spares {
    if spare.strip_prefix(Field.unit.tag) is some(rest) { unit.add(" {rest}") }
  }

  unit.words().map(word => copy word)
}

fn has_in_order(words: [Text], wanted: [Text]) -> Bool {
  var found = 0
  for word in words {
    if wanted.get(found) == word { found += 1 }
  }

  found == wanted.size
}

// The row without its recipient.
fn place(row: Row) -> Row {
  spares = row.spares.filter(spare => not spare.starts_with(Field.recipient.tag))
  Row { ..row, recipient: "", spares }
}

fn point_of(lexicon: Lexicon, address: Address) -> Point {
  Point {
    building: lexicon.reading(:building, address.building),
    unit: lexicon.reading(:unit, address.unit),
    house_number: address.house_number,
    street: lexicon.reading(:street, address.street),
    town: lexicon.reading(:town, address.town),
    postal_code: address.postal_code,
  }
}

fn street_of(lexicon: Lexicon, address: Address) -> (Words, Words) {
  (lexicon.reading(:town, address.town), lexicon.reading(:street, address.street))
}

// The street field without its house number, and the spare fields that continue it.
fn street_spelling(entry: Entry) -> (Text, List<Text>) {
  name = entry.row.street.trim_prefix(entry.address.house_number).trim_start()
  (name, entry.row.spares.filter(spare => spare.starts_with(Field.street.tag)))
}
