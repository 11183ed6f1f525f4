// The fitted directory. Whatever proposes a row, it only gets in through `admit`, so the rules that
// the equipment depends on are all here, as claims on Directory.
import ./address { Address }
import ./gazetteer { Gazetteer, Path, is_taken_for, path_of, path_shown }
import ./layout { Field }
import ./letters { Letters }
import ./lexicon { Lexicon }
import ./local_name { LocalName }
import ./row { Row }
import ./rulebook { Rulebook }
import ./words { Words }

// A delivery point, with each name in full.
data Point {
  building: Words,
  unit: Words,
  house_number: Text,
  street: Words,
  town: Words,
  postal_code: Text,
}

// An address, and the row that stands for it. The checks work out all that they need from these.
pub data Entry { id: Text, address: Address, row: Row }

pub type Refusal =
  | too_long
  | listed_letter
  | number_shortened
  | street_respelled
  | unapproved_change
  | neighbors_name
  | same_as(id: Text)

// Each Map gives the position of the first entry that has that key.
pub type Directory {
  pub readonly rules: Rulebook,
  pub readonly gazetteer: Gazetteer,
  pub readonly entries: List<Entry> = [],
  by_place: Map<Row, Size> = Map(),
  by_row: Map<Row, Size> = Map(),
  by_street: Map<(Words, Words), Size> = Map(),
}
  // No field is too long, and no number is shortened.
  claim every entry in @entries {
    entry.row.fits(@rules.layout) and entry.row.keeps_numbers(@rules, entry.address)
  }

  // No field has a letter that the equipment can't show.
  claim every entry in @entries { entry.row.is_plain(@rules.letters) }

  // Except by hand, a word is only changed to an approved abbreviation, or removed if it's
  // optional.
  claim every entry in @entries { entry.row.has_approved_words(@rules, entry.address) }

  // A name with a hand spelling comes out in exactly that spelling, with its letters replaced.
  claim every entry in @entries, field in Field.all {
    if @rules.hand_spellings.find(@rules.lexicon, entry.address, field) is some(spelling) {
      entry.row.name(@rules.letters, entry.address, field) == @rules.letters.plain_words(spelling)
    }
  }

  // A name is never shortened into a neighbor's, nor a town's into another listed town's.
  claim every entry in @entries, other: Path {
    if @gazetteer.lists(@rules, other) { not passes_for(@rules, entry, other) }
  }
  claim every entry in @entries {
    not is_other_town(@rules, entry.address, path_shown(@rules, entry.address, entry.row))
  }

  // Two delivery points never come out identical, even if their recipients are ignored.
  claim every a in @entries, b in @entries {
    if point_of(@rules.lexicon, a.address) != point_of(@rules.lexicon, b.address) {
      place(a.row) != place(b.row)
    }
  }

  // Nor do two recipients.
  claim every a in @entries, b in @entries {
    if a.address.recipient != b.address.recipient { a.row != b.row }
  }

  // A street is spelled one way within its town.
  claim every a in @entries, b in @entries {
    if street_of(@rules.lexicon, a.address) == street_of(@rules.lexicon, b.address) {
      street_spelling(@rules.letters, a) == street_spelling(@rules.letters, b)
    }
  }

  // The Maps miss no entry, and lead to the right ones.
  claim every entry in @entries {
    @by_place.has(place(entry.row))
      and @by_row.has(entry.row)
      and @by_street.has(street_of(@rules.lexicon, entry.address))
  }
  claim every key, at in @by_place { at < @entries.size and place(@entries[at].row) == key }
  claim every key, at in @by_row { at < @entries.size and @entries[at].row == key }
  claim every key, at in @by_street {
    at < @entries.size and street_of(@rules.lexicon, @entries[at].address) == key
  }

pub fn Directory.new(take rules: Rulebook, take gazetteer: Gazetteer) -> Directory {
  Directory { rules, gazetteer }
}

// How many of the hand spellings are in a row.
pub fn Directory.hand_spellings_used(self) -> Int {
  var used = Set<LocalName>()
  for entry in @entries {
    for field in Field.all {
      name = entry.address.local_name(field).reading(@rules.lexicon)
      if @rules.hand_spellings.by_name.has(name) { used.add(name) }
    }
  }

  used.size
}

pub spec fn passes_for(rules: Rulebook, entry: Entry, other: Path) -> Bool {
  is_taken_for(
    rules,
    path_of(rules.lexicon, entry.address),
    path_shown(rules, entry.address, entry.row),
    other,
  )
}

// Adds the entry, or fails with the rule that it would break.
pub fn Directory.admit(edit self, take entry: Entry) {
  claim @entries == if succeeds { old @entries + [entry] } else { old @entries }
  claim identical(@rules, old @rules) and identical(@gazetteer, old @gazetteer)

  // An entry is only refused for a rule that it would break.
  claim if (old self).is_sound(entry)
      and every other in old @entries { are_compatible(@rules, other, entry) } {
    succeeds
  }

  if not entry.row.fits(@rules.layout) { fail Refusal.too_long }
  if not entry.row.is_plain(@rules.letters) { fail Refusal.listed_letter }
  if not entry.row.keeps_numbers(@rules, entry.address) { fail Refusal.number_shortened }

  street = street_of(@rules.lexicon, entry.address)
  if @by_street.get(street) is some(at)
      and street_spelling(@rules.letters, @entries[at]) != street_spelling(@rules.letters, entry) {
    fail Refusal.street_respelled
  }

  entry_place = place(entry.row)
  if @by_place.get(entry_place) is some(at)
      and point_of(@rules.lexicon, @entries[at].address)
        != point_of(@rules.lexicon, entry.address) {
    fail Refusal.same_as(@entries[at].id)
  }

  if @by_row.get(entry.row) is some(at)
      and @entries[at].address.recipient != entry.address.recipient {
    fail Refusal.same_as(@entries[at].id)
  }

  if not entry.row.has_approved_words(@rules, entry.address) { fail Refusal.unapproved_change }

  shown = path_shown(@rules, entry.address, entry.row)
  if @gazetteer.is_misleading(@rules, path_of(@rules.lexicon, entry.address), shown)
      or is_other_town(@rules, entry.address, shown) {
    fail Refusal.neighbors_name
  }

  position = @entries.size
  _ = @by_street.get_or_insert(street, position)
  _ = @by_place.get_or_insert(entry_place, position)
  _ = @by_row.get_or_insert(entry.row, position)
  @entries.push(entry)
}

spec fn Directory.is_sound(self, entry: Entry) -> Bool {
  Entry { address, row, .. } = entry
  shown = path_shown(@rules, address, row)
  row.fits(@rules.layout)
    and row.is_plain(@rules.letters)
    and row.keeps_numbers(@rules, address)
    and row.has_approved_words(@rules, address)
    and not @gazetteer.is_misleading(@rules, path_of(@rules.lexicon, address), shown)
    and not is_other_town(@rules, address, shown)
}

spec fn are_compatible(rules: Rulebook, a: Entry, b: Entry) -> Bool {
  Rulebook { lexicon, letters, .. } = rules
  (place(a.row) != place(b.row) or point_of(lexicon, a.address) == point_of(lexicon, b.address))
    and (a.row != b.row or a.address.recipient == b.address.recipient)
    and (street_of(lexicon, a.address) != street_of(lexicon, b.address)
      or street_spelling(letters, a) == street_spelling(letters, b))
}

fn is_other_town(rules: Rulebook, address: Address, shown: Path) -> Bool {
  (rules.towns.get(shown.town) is some(town) and town != address.town)
    or (rules.plain_towns.get(shown.town) is some(towns) and not towns.has(address.town))
}

// The row without its recipient.
fn place(row: Row) -> Row {
  spares = row.spares.filter(spare => not spare.starts_with(Field.recipient.tag))
  Row { ..row, recipient: "", spares }
}

fn point_of(lexicon: Lexicon, address: Address) -> Point {
  Point {
    building: lexicon.reading(:building, address.building),
    unit: lexicon.reading(:unit, address.unit),
    house_number: address.house_number,
    street: lexicon.reading(:street, address.street),
    town: lexicon.reading(:town, address.town),
    postal_code: address.postal_code,
  }
}

fn street_of(lexicon: Lexicon, address: Address) -> (Words, Words) {
  (lexicon.reading(:town, address.town), lexicon.reading(:street, address.street))
}

// The street field without its house number, and the spare fields that continue it.
fn street_spelling(letters: Letters, entry: Entry) -> (Text, List<Text>) {
  name = entry.row.street.trim_prefix(letters.plain(entry.address.house_number)).trim_start()
  (name, entry.row.spares.filter(spare => spare.starts_with(Field.street.tag)))
}
