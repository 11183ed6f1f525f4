// The word lists, and what they say about a name: what its abbreviations stand for, and how each
// of its words may be shortened.
part street_shape

import ./layout { Field }
import ./letters { Letters }
import ./words { Words, is_joiner, is_label, is_letter, is_number, is_number_part }

// An approved way to shorten a word. `text` is empty if it removes the word. Of two changes, the
// one with the lower `rank` is tried first.
pub data Change { text: Text, rank: Int }

type FieldWords {
  markers: Set<Text> = Set(),  // Words that show which field a name belongs in, such as ROAD.
  changes: Map<Text, List<Change>> = Map(),
  full_words: Map<Text, Words> = Map(),  // What each abbreviation can stand for.
  abbreviated: Set<Text> = Set(),        // The words that have an abbreviation.
}
  claim every _, words in @full_words {
    every word in words { @abbreviated.has(word) }
  }

pub type Lexicon {
  fields: List<FieldWords>,
  pub numbered_street_words: Set<Text> = Set(),
  next_rank: Int = 0,
} where fields.size == Field.all.size

pub fn Lexicon.new() -> Lexicon { Lexicon { fields: Field.all.map(_ => FieldWords {}) } }

pub fn Lexicon.add_marker(edit self, field: Field, word: Str) {
  @fields[Int(field)].markers.add(word)
}

pub fn Lexicon.add_optional(edit self, field: Field, word: Str) { @add_change(field, word, "") }

pub fn Lexicon.add_abbreviation(edit self, field: Field, word: Str, short: Str) {
  @add_change(field, word, short)
  @fields[Int(field)].add_meaning(short, word)
}

fn FieldWords.add_meaning(edit self, short: Str, word: Str) {
  @abbreviated.add(word)
  @full_words.get_or_insert(short, []).push_unique(word)
}

fn Lexicon.add_change(edit self, field: Field, word: Str, text: Str) {
  @fields[Int(field)].changes.get_or_insert(word, []).push(Change { text, rank: @next_rank })
  @next_rank += 1
}

// The lists by which to read a row, since its listed letters are replaced.
pub fn Lexicon.plain(self, letters: Letters) -> Lexicon {
  var plain = Lexicon.new()
  for word in @numbered_street_words { plain.numbered_street_words.add(letters.plain(word)) }
  for field in Field.all {
    lists = @fields[Int(field)]
    for word in lists.markers { plain.add_marker(field, letters.plain(word)) }
    for word, changes in lists.changes {
      for change in changes {
        plain.add_change(field, letters.plain(word), letters.plain(change.text))
      }
    }

    for typed, full_words in lists.full_words {
      short = letters.plain(typed)
      for full in full_words {
        plain.fields[Int(field)].add_meaning(short, letters.plain(full))
      }

      // CHÂT is always CHÂTEAU, but CHAT may be a word of its own.
      if not lists.full_words.has(short) { plain.fields[Int(field)].add_meaning(short, short) }
    }
  }

  plain
}

// Whether the word itself is listed as one of the field's markers.
pub fn Lexicon.is_marker(self, field: Field, word: Str) -> Bool {
  @fields[Int(field)].markers.has(word)
}

// The words that have this one listed as an abbreviation.
pub fn Lexicon.full_words(self, field: Field, word: Str) -> [Text] {
  @fields[Int(field)].full_words.get(word) else []
}

// Whether any abbreviation that's listed for the word passes the test.
pub fn Lexicon.any_abbreviation(self, field: Field, word: Str, passes: fn(Str) -> Bool) -> Bool {
  @fields[Int(field)].changes.get(word) is some(changes)
    and changes.any(change => not change.text.is_empty() and passes(change.text))
}

// Whether `form` is the word itself, or is listed as its abbreviation.
pub fn Lexicon.stands_for(self, field: Field, form: Text, word: Text) -> Bool {
  form == word or @full_words(field, form).has(word)
}

// Whether two names can be read as one, by any meaning of their abbreviations.
pub fn Lexicon.look_alike(self, field: Field, a: [Text], b: [Text]) -> Bool {
  claim if result { @outline(field, a) == @outline(field, b) }

  a.size == b.size and every at in 0..a.size { @share_a_meaning(field, a[at], b[at]) }
}

fn Lexicon.share_a_meaning(self, field: Field, a: Text, b: Text) -> Bool {
  @stands_for(field, b, a) or @full_words(field, a).any(full => @stands_for(field, b, full))
}

// A key to find the names that may look alike. It blanks each word that is or has an abbreviation.
pub fn Lexicon.outline(self, field: Field, name: [Text]) -> Words {
  name.map(word => {
    if @is_abbreviation(field, word) or @has_abbreviation(field, word) { "" } else { word }
  })
}

pub fn Lexicon.is_optional(self, field: Field, word: Str) -> Bool {
  @fields[Int(field)].changes.get(word) is some(changes)
    and changes.any(change => change.text.is_empty())
}

pub fn Lexicon.is_abbreviation(self, field: Field, word: Str) -> Bool {
  @fields[Int(field)].full_words.has(word)
}

pub fn Lexicon.has_abbreviation(self, field: Field, word: Str) -> Bool {
  @fields[Int(field)].abbreviated.has(word)
}

// Whether any of the field's lists has this word.
pub fn Lexicon.knows(self, field: Field, word: Str) -> Bool {
  lists = @fields[Int(field)]
  lists.markers.has(word) or lists.changes.has(word) or lists.full_words.has(word)
}

// Whether the word is one of the field's markers, or is listed as an abbreviation of one.
pub fn Lexicon.may_be_marker(self, field: Field, word: Str) -> Bool {
  @is_marker(field, word) or @full_words(field, word).any(full => @is_marker(field, full))
}

// The same, except that a number or a lone letter isn't taken for an abbreviation.
pub fn Lexicon.marks(self, field: Field, word: Str) -> Bool {
  lists = @fields[Int(field)]
  if lists.markers.has(word) { return true }
  lists.full_words.get(word) is some(full_words)
    and not is_label(word)
    and full_words.any(full => lists.markers.has(full))
}

// False of a word such as COURT or DR, which may be a street's as well as this field's.
pub fn Lexicon.marks_but_not_street(self, field: Field, word: Str) -> Bool {
  @marks(field, word) and not @marks(:street, word)
}

// Whether the word has to be kept as it is. All of a unit but its unit words is its number, so
// that covers the TWO of FLAT TWO.
pub fn Lexicon.is_fixed(self, field: Field, word: Str) -> Bool {
  is_label(word) or (field == :unit and not @marks(:unit, word))
}

// The ways to shorten a word that was written as `word`, and stands for `full`.
pub fn Lexicon.changes(self, letters: Letters, field: Field, word: Str, full: Str) -> List<Change> {
  if @is_fixed(field, word) { return [] }
  changes = @fields[Int(field)].changes.get(full) else return []
  changes.filter(change => letters.length(change.text) < letters.length(word))
}

// Spells out each abbreviation whose meaning is clear. Two names are the same name if they have
// the same reading. A reading is only for comparing, and is never written out.
pub fn Lexicon.reading(self, field: Field, name: [Text]) -> Words {
  // No word is added, dropped or moved, and only a listed abbreviation is spelled out.
  claim result.size == name.size
  claim every at, word in name { @stands_for(field, word, result[at]) }

  var reading = Words()
  for at, word in name {
    reading.push(if @meanings(field, name, at) is [only] { only } else { word })
  }

  reading
}

// Returns an abbreviation in the name that could stand for several words, and those words.
pub fn Lexicon.unclear_word(self, field: Field, name: [Text]) -> (Text, Words)? {
  for at, word in name {
    meanings = @meanings(field, name, at)
    if meanings.size > 1 { return (word, meanings) }
  }

  none
}

// What the word at this position may be short for. It's empty if the word stands for itself.
fn Lexicon.meanings(self, field: Field, name: [Text], at: Int) -> Words {
  claim every meaning in result { @full_words(field, name[at]).has(meaning) }

  word = name[at]
  full_words = @fields[Int(field)].full_words.get(word) else return []
  match field {
    :recipient => []  // J SMITH needn't be JOHN SMITH.
    :unit => if @is_fixed(field, word) {
      []
    } else {
      full_words.filter(full => @marks(field, full))
    }
    :building => if is_label(word) { [] } else { @by_position(field, name, at, full_words) }
    :town => @by_position(field, name, at, full_words)
    :street => if @is_own_letter(name, at) { [] } else { @by_position(field, name, at, full_words) }
  }
}

// ST is SAINT at the start of a name. It's STREET at the end, or if the street has no other marker.
fn Lexicon.by_position(self, field: Field, name: [Text], at: Int, full_words: [Text]) -> Words {
  claim every meaning in result { full_words.has(meaning) }

  if full_words.size == 1 or name.size == 1 { return full_words.list() }
  is_only_marker = field == :street
    and name.find_where(word => @marks(field, word)) is some(first)
    and name.find_last_where(word => @marks(field, word)) == first
  if 0 < at < name.size - 1 and not is_only_marker { return full_words.list() }

  likely = full_words.filter(full => (@marks(:street, full) or @marks(field, full)) == (at > 0))
  if likely.is_empty() { full_words.list() } else { likely }
}
