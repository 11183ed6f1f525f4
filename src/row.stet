// What the equipment is given for one address, and the rules that such a row has to keep by itself.
//
// These checks use the word lists and the names' readings. They don't call the helpers that tell
// the shortener what it may do, since one slip would then change both.
import unicode
import ./address { Address }
import ./layout { Field, Layout }
import ./letters { Letters }
import ./lexicon { Lexicon }
import ./rulebook { Rulebook }
import ./words { Words }

// `spares` has only the spare fields that are in use.
pub data Row {
  recipient: Text,
  building: Text,
  unit: Text,
  street: Text,
  town: Text,
  spares: List<Text>,
}

pub fn Row.fits(self, layout: Layout) -> Bool {
  @recipient.char_count() <= layout.recipient
    and @building.char_count() <= layout.building
    and @unit.char_count() <= layout.unit
    and @street.char_count() <= layout.street
    and @town.char_count() <= layout.town
    and @spares.size <= layout.spare_count
    and @spares.all(spare => spare.char_count() <= layout.spare)
}

// Whether no field has a listed letter.
pub fn Row.is_plain(self, letters: Letters) -> Bool {
  [@recipient[..], @building, @unit, @street, @town].all(text => lacks_listed(letters, text))
    and @spares.all(spare => lacks_listed(letters, spare))
}

// A letter from A to Z can't be listed.
fn lacks_listed(letters: Letters, text: Str) -> Bool {
  text.is_ascii() or letters.replacements.all((letter, _) => not text.contains(letter))
}

// Reads a name back from its field and its spare fields, without the house number or postal code.
pub fn Row.name(self, letters: Letters, address: Address, field: Field) -> Words {
  text = match field {
    :recipient => @recipient[..]
    :building => @building[..]
    :unit => @unit[..]
    :street => @street.trim_prefix(letters.plain(address.house_number))
    :town => @town.trim_suffix(letters.plain(address.postal_code))
  }

  var name = Words()
  for word in text.words() { name.push(word) }
  for spare in @spares {
    rest = spare.strip_prefix(field.tag) else continue
    for word in rest.words() { name.push(word) }
  }

  name
}

// Each number has to be there as whole words, so 12 doesn't pass for 1, nor 112 for 12. That goes
// for the numbers inside names too, since a carrier goes by those of 4 ROSE COURT and PO BOX 123.
pub fn Row.keeps_numbers(self, rules: Rulebook, address: Address) -> Bool {
  letters = rules.letters
  (address.house_number.is_empty()
      or "{@street} ".starts_with("{letters.plain(address.house_number)} "))
    and (address.postal_code.is_empty()
      or " {@town}".ends_with(" {letters.plain(address.postal_code)}"))
    and Field.all.all(field => {
      is_by_hand = rules.hand_spellings.find(rules.lexicon, address, field) is not none
      numbers = numbers_in(rules.lexicon, field, address.name(field), is_by_hand)
      numbers.is_empty()
        or has_in_order(@name(letters, address, field), letters.plain_words(numbers))
    })
}

fn numbers_in(lexicon: Lexicon, field: Field, name: [Text], is_by_hand: Bool) -> Words {
  var numbers = Words()
  for at, word in name {
    letter_counts = not is_by_hand or must_keep_letter(lexicon, field, name, at)
    if is_number(lexicon, field, word, letter_counts) { numbers.push(word) }
  }

  numbers
}

// A person may drop a lone letter, as JFK RD does, unless it's a unit's or is next to a building
// word. This goes by the reading, since a hand spelling covers every way to type its name.
fn must_keep_letter(lexicon: Lexicon, field: Field, name: [Text], at: Int) -> Bool {
  if field != :building { return field == :unit }
  reading = lexicon.reading(field, name)
  (reading.get(at - 1) is some(before) and is_word_of(lexicon, field, before))
    or (reading.get(at + 1) is some(after) and is_word_of(lexicon, field, after))
}

fn is_number(lexicon: Lexicon, field: Field, word: Str, letter_counts: Bool) -> Bool {
  is_letter = word.char_count() == 1 and word.chars.any(c => unicode.is_letter(c))
  is_label = word.chars.any(c => unicode.is_digit(c)) or (is_letter and letter_counts)
  match field {
    :recipient | :building | :town => is_label
    // All of a unit but its unit words is its number, as in FLAT TWO.
    :unit => is_label or not is_word_of(lexicon, :unit, word)
    // 1ST AVENUE may be spelled out, to agree with an address that has FIRST AVENUE.
    :street => is_label and lexicon.full_words(field, word).is_empty()
  }
}

fn is_word_of(lexicon: Lexicon, field: Field, word: Str) -> Bool {
  lexicon.is_marker(field, word)
    or lexicon.full_words(field, word).any(full => lexicon.is_marker(field, full))
}

fn has_in_order(words: [Text], wanted: [Text]) -> Bool {
  claim if result {
    every number: Text { wanted.count_of(number) <= words.count_of(number) }
  }

  var found = 0
  for at, word in words {
    invariant every number: Text {
      wanted[..found].count_of(number) <= words[..at].count_of(number)
    }

    if wanted.get(found) == word { found += 1 }
  }

  found == wanted.size
}

// The row says what the address does, with nothing added, and only the changes that are approved.
// It's compared with each name's reading, since an address may have RD where its row has ROAD.
// A name that has a hand spelling has to be written as exactly that, but for its listed letters.
pub fn Row.has_approved_words(self, rules: Rulebook, address: Address) -> Bool {
  @spares.all(spare => Field.all.any(field => spare.starts_with(field.tag)))
    and Field.all.all(field => {
      written = @name(rules.letters, address, field)
      if rules.hand_spellings.find(rules.lexicon, address, field) is some(spelling) {
        return written == rules.letters.plain_words(spelling)
      }

      can_shorten(rules, field, rules.lexicon.reading(field, address.name(field)), written)
    })
}

// Whether `form` is the word or one of its abbreviations, with the listed letters replaced.
fn is_form_of(rules: Rulebook, field: Field, form: Str, word: Str) -> Bool {
  form == rules.letters.plain(word)
    or rules.lexicon.any_abbreviation(field, word, short => form == rules.letters.plain(short))
}

// Each word of the name is kept, abbreviated as the lists allow, or removed because it's optional.
spec fn is_shortening(rules: Rulebook, field: Field, name: [Text], written: [Text]) -> Bool {
  word = name.last() else return written.is_empty()
  before = name[..name.size - 1]
  if rules.lexicon.is_optional(field, word) and is_shortening(rules, field, before, written) {
    return true
  }

  form = written.last() else return false
  is_form_of(rules, field, form, word)
    and is_shortening(rules, field, before, written[..written.size - 1])
}

// Pairing the words off from the left isn't enough, since two words can share an abbreviation.
fn can_shorten(rules: Rulebook, field: Field, name: [Text], written: [Text]) -> Bool {
  claim result == is_shortening(rules, field, name, written)

  // Whether the words so far can account for the first 0, 1, 2 and so on of the written ones.
  var reached = List.filled_by(written.size + 1, count => count == 0)
  for at, word in name {
    invariant every count in 0..=written.size {
      reached[count] == is_shortening(rules, field, name[..at], written[..count])
    }

    is_optional = rules.lexicon.is_optional(field, word)
    reached = List.filled_by(reached.size, count => {
      (is_optional and reached[count])
        or (count > 0 and reached[count - 1] and is_form_of(rules, field, written[count - 1], word))
    })
  }

  reached[written.size]
}
