// Splits a free-form address into its parts. Where that would take a guess about the street, it
// fails with a Problem, since a wrong street sends mail to the wrong place.
import ./address { Address }
import ./joints
import ./layout { Field }
import ./lexicon { Lexicon }
import ./locality
import ./pieces { Piece, space_after_stops, street_without_number }
import ./problem { Problem, unclear }
import ./roles
import ./rulebook { Rulebook }
import ./words { Words, has_digit, is_label, is_letter, is_number, is_number_part }

// In characters, as it's given. The time that an address takes grows much faster than its length.
const max_length = 500

pub fn is_too_long(text: Str) -> Bool { text.char_count() > max_length }

pub fn split(rules: Rulebook, text: Str) -> Address {
  // An address of more than 500 characters is refused before it's cut into words.
  claim if text.char_count() > 500 { fails Problem { reason: :too_long, .. } }
  claim if text.char_count() > 500 { words.lines_of never called }

  if is_too_long(text) {
    fail Problem { reason: :too_long, detail: "the address has more than {max_length} characters" }
  }

  var lines = words.lines_of(text)
  postal_code = locality.take_postal_code(rules, edit lines)
  locality.check_letter_before_town(rules, lines)
  town = locality.take_town(rules, edit lines)
  joints.space_units(rules, edit lines)
  split_lines(rules, lines, town, postal_code)
}

// Splits the lines that stand before the town.
pub fn split_lines(rules: Rulebook, lines: [Words], town: Words, postal_code: Str) -> Address {
  all_pieces = pieces.cut_at_units(rules.lexicon, lines)
  street_at = all_pieces.find_last_where(piece => not piece.is_unit)
    else fail Problem { reason: :no_street, detail: "there's no street before the town" }

  var address = Address { town, postal_code }
  before_street = take_street(rules.lexicon, edit address, all_pieces[street_at])
  has_house_number = not address.house_number.is_empty()
  if not has_house_number
      and all_pieces[..street_at].last_where(piece => not piece.is_unit) is some(piece) {
    check_piece_before_street(rules.lexicon, piece)
  }

  for at, piece in all_pieces {
    if at > 0 and all_pieces[at - 1].is_unit and not piece.is_unit { check_piece_after_unit(piece) }
    if at != street_at and all_pieces.get(at + 1) is some(next) { check_lone_word(piece, next) }

    part = if at == street_at { before_street } else { piece.words }
    if part.is_empty() { continue }
    if piece.is_unit {
      address.unit.extend(part)
    } else if roles.is_recipient(
      rules.lexicon,
      part,
      is_first: at == 0,
      has_house_number: has_house_number,
    ) {
      address.recipient.extend(part)
    } else {
      address.building.extend(part)
    }
  }

  check_address(rules.lexicon, address)
  address
}

// Takes the house number and the street from the piece, and returns the words before them.
fn take_street(lexicon: Lexicon, edit address: Address, piece: Piece) -> Words {
  number = pieces.find_house_number(lexicon, piece.words) else {
    check_street_without_number(lexicon, piece)
    address.street = street_without_number(lexicon, piece.words)
    return []
  }

  before = piece.words[..number.start]
  if before is [word] and lexicon.marks(:building, word) {
    fail unclear("\"{word} {piece.words[1]}\" may have the house number in it")
  }

  address.house_number = piece.words[number.start..number.end].join(" ")
  address.street = space_after_stops(lexicon, piece.words[number.end..])
  if number.end + address.street.size > piece.words.size {
    // This fails for "1 E.8 Mile Road", which now has two house numbers, as "1 E. 8 Mile Road" has.
    _ = pieces.find_house_number(lexicon, piece.words[..number.end].list() + address.street)
  }

  before.list()
}

// Without a house number, only a comma shows where the street begins.
fn check_street_without_number(lexicon: Lexicon, piece: Piece) {
  text = piece.words.join(" ")
  shape = lexicon.street_shape(piece.words)
  if shape.street_word_at is none {
    fail Problem { reason: :no_street, detail: "\"{text}\" has no house number or street word" }
  }

  if not piece.starts_line {
    fail unclear("the unit before \"{text}\" may have the house number")
  }

  for at, word in piece.words {
    if shape.has_street_after(at) and lexicon.marks_but_not_street(:building, word) {
      fail unclear("\"{text}\" may be a building and a street")
    }
  }
}

// The 12 of "Rose House 12, High Street" may be the house number, unlike that of "Block 12".
fn check_piece_before_street(lexicon: Lexicon, piece: Piece) {
  if piece.words is [word, _] and lexicon.marks(:building, word) { return }

  last_of_name = piece.words.find_last_where(word => not is_number_part(word)) else -1
  if piece.words[last_of_name + 1..].any(word => has_digit(word)) {
    fail unclear("\"{piece.words.join(" ")}\" may have the house number in it")
  }
}

// The B of "Flat 4 B Rose House" may be the flat's, and so may the rest of "Unit 1, 2 & 3".
fn check_piece_after_unit(piece: Piece) {
  first = piece.words[0]
  starts_new_number = is_number(first) and not first.has('/')
  if piece.words.all(word => is_number_part(word))
      or (not piece.starts_line and is_number_part(first) and not starts_new_number) {
    fail unclear("\"{first}\" may be part of the unit's number")
  }
}

// The FIRST of "First Floor Flat 3" may be the flat's, unlike the name in "Ann Lee Flat 3".
fn check_lone_word(piece: Piece, next: Piece) {
  if piece.words is [word] and not piece.is_unit and next.is_unit and not next.starts_line {
    fail unclear("\"{word}\" may be part of the unit after it")
  }
}

fn check_address(lexicon: Lexicon, address: Address) {
  is_numbered =
    lexicon.is_numbered_street(address.street) and address.street.any(word => is_label(word))
  check_street_start(lexicon, address.street)
  check_street_ending(lexicon, address.street, is_numbered)
  if not is_numbered
      and address.house_number.is_empty()
      and address.recipient.is_empty()
      and address.building.is_empty()
      and address.unit.is_empty() {
    fail unclear(
      "no house number, building or recipient was found in \"{address.street.join(" ")}\""
    )
  }

  for field in [Field.building, Field.unit, Field.street] {
    if lexicon.unclear_word(field, address.name(field)) is some((word, meanings)) {
      fail unclear("{word} may be {meanings.join(" or ")}")
    }
  }
}

// The rest of a house number, or a building, would make a street look like another street.
fn check_street_start(lexicon: Lexicon, street: [Text]) {
  [first, second, ..] = street else return
  if lexicon.street_start(street).is_doubtful {
    fail unclear("\"{first}\" may be part of the house number")
  }

  // A building has a name or a letter, which the TOWER of TOWER BRIDGE ROAD lacks.
  shape = lexicon.street_shape(street)
  for at, word in street {
    if shape.has_street_after(at)
        and lexicon.marks_but_not_street(:building, word)
        and (at > 0 or is_label(second)) {
      fail unclear("\"{street.join(" ")}\" may be a building and a street")
    }
  }
}

// A district or a unit that was taken for part of a street would make it look like another street.
fn check_street_ending(lexicon: Lexicon, street: [Text], is_numbered: Bool) {
  shape = lexicon.street_shape(street)
  last_of_name = match shape.street_word_at {
    some(at) if not shape.has_street_word_first() => at
    // The name follows the street word, as in AVENUE OF THE AMERICAS, so only a number can end it.
    else => street.find_where(word => is_numbered and is_label(word)) else return
  }

  ending = street[last_of_name + 1..]
  if not ending.all(word => lexicon.knows(:street, word) or (is_numbered and is_label(word))) {
    fail unclear("\"{ending.join(" ")}\" may not be part of the street")
  }
}
