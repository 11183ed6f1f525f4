// The doubts about where an address was split. Each check fails with the Problem that queues it.
import ./address { Address }
import ./layout { Field }
import ./lexicon { Lexicon }
import ./pieces { Piece }
import ./problem { Problem, unclear }
import ./words { has_digit, is_label, is_number, is_number_part }

// Without a house number, only a comma shows where the street begins.
pub fn check_street_without_number(lexicon: Lexicon, piece: Piece) {
  text = piece.words.join(" ")
  shape = lexicon.street_shape(piece.words)
  if shape.street_word_at is none {
    fail Problem { reason: :no_street, detail: "\"{text}\" has no house number or street word" }
  }

  if not piece.starts_line {
    fail unclear("the unit before \"{text}\" may have the house number")
  }

  for at, word in piece.words {
    if shape.has_street_after(at) and lexicon.marks_but_not_street(:building, word) {
      fail unclear("\"{text}\" may be a building and a street")
    }
  }
}

// The 4 of "Block 4 High Street" may be the block's. `before` is what stands before that number.
pub fn check_words_before_number(lexicon: Lexicon, before: [Text], number: Str) {
  if before is [word] and lexicon.marks(:building, word) {
    fail unclear("\"{word} {number}\" may have the house number in it")
  }
}

// The 12 of "Rose House 12, High Street" may be the house number, unlike that of "Block 12".
pub fn check_piece_before_street(lexicon: Lexicon, piece: Piece) {
  if piece.words is [word, _] and lexicon.marks(:building, word) { return }

  last_of_name = piece.words.find_last_where(word => not is_number_part(word)) else -1
  if piece.words[last_of_name + 1..].any(word => has_digit(word)) {
    fail unclear("\"{piece.words.join(" ")}\" may have the house number in it")
  }
}

// The B of "Flat 4 B Rose House" may be the flat's, and so may the rest of "Unit 1, 2 & 3".
pub fn check_piece_after_unit(piece: Piece) {
  first = piece.words[0]
  starts_new_number = is_number(first) and not first.has('/')
  if piece.words.all(word => is_number_part(word))
      or (not piece.starts_line and is_number_part(first) and not starts_new_number) {
    fail unclear("\"{first}\" may be part of the unit's number")
  }
}

// The FIRST of "First Floor Flat 3" may be the flat's, unlike the name in "Ann Lee Flat 3".
pub fn check_lone_word(piece: Piece, next: Piece) {
  if piece.words is [word] and not piece.is_unit and next.is_unit and not next.starts_line {
    fail unclear("\"{word}\" may be part of the unit after it")
  }
}

// The doubts that remain once every word has its field.
pub fn check_address(lexicon: Lexicon, address: Address) {
  is_numbered =
    lexicon.is_numbered_street(address.street) and address.street.any(word => is_label(word))
  check_street_start(lexicon, address.street)
  check_street_ending(lexicon, address.street, is_numbered)
  if not is_numbered
      and address.house_number.is_empty()
      and address.recipient.is_empty()
      and address.building.is_empty()
      and address.unit.is_empty() {
    fail unclear(
      "no house number, building or recipient was found in \"{address.street.join(" ")}\""
    )
  }

  for field in [Field.building, Field.unit, Field.street] {
    if lexicon.unclear_word(field, address.name(field)) is some((word, meanings)) {
      fail unclear("{word} may be {meanings.join(" or ")}")
    }
  }
}

// The rest of a house number, or a building, would make a street look like another street.
fn check_street_start(lexicon: Lexicon, street: [Text]) {
  [first, second, ..] = street else return
  if lexicon.street_start(street).is_doubtful {
    fail unclear("\"{first}\" may be part of the house number")
  }

  // A building has a name or a letter, which the TOWER of TOWER BRIDGE ROAD lacks.
  shape = lexicon.street_shape(street)
  for at, word in street {
    if shape.has_street_after(at)
        and lexicon.marks_but_not_street(:building, word)
        and (at > 0 or is_label(second)) {
      fail unclear("\"{street.join(" ")}\" may be a building and a street")
    }
  }
}

// A district or a unit that was taken for part of a street would make it look like another street.
fn check_street_ending(lexicon: Lexicon, street: [Text], is_numbered: Bool) {
  shape = lexicon.street_shape(street)
  last_of_name = match shape.street_word_at {
    some(at) if not shape.has_street_word_first() => at
    // The name follows the street word, as in AVENUE OF THE AMERICAS, so only a number can end it.
    else => street.find_where(word => is_numbered and is_label(word)) else return
  }

  ending = street[last_of_name + 1..]
  if not ending.all(word => lexicon.knows(:street, word) or (is_numbered and is_label(word))) {
    fail unclear("\"{ending.join(" ")}\" may not be part of the street")
  }
}
