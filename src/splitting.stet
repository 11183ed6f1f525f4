// Splits a free-form address into its parts. Where that would take a guess about the street, it
// fails with a Problem, since a wrong street sends mail to the wrong place. doubts.stet and
// roles.stet say when.
import ./address { Address }
import ./doubts
import ./joints
import ./lexicon { Lexicon }
import ./locality
import ./pieces { Piece, space_after_stops, street_without_number }
import ./problem { Problem }
import ./roles
import ./rulebook { Rulebook }
import ./words { Words }

// In characters, as it's given. The time that an address takes grows much faster than its length.
const max_length = 500

pub fn is_too_long(text: Str) -> Bool { text.char_count() > max_length }

pub fn split(rules: Rulebook, text: Str) -> Address {
  // An address of more than 500 characters is refused before it's cut into words.
  claim if text.char_count() > 500 { fails Problem { reason: :too_long, .. } }
  claim if text.char_count() > 500 { words.lines_of never called }

  if is_too_long(text) {
    fail Problem { reason: :too_long, detail: "the address has more than {max_length} characters" }
  }

  var lines = words.lines_of(text)
  postal_code = locality.take_postal_code(rules, edit lines)
  locality.check_letter_before_town(rules, lines)
  town = locality.take_town(rules, edit lines)
  joints.space_units(rules.lexicon, rules.postal_patterns, edit lines)
  split_lines(rules.lexicon, lines, town, postal_code)
}

// Splits the lines that stand before the town.
pub fn split_lines(lexicon: Lexicon, lines: [Words], town: Words, postal_code: Str) -> Address {
  all_pieces = pieces.cut_at_units(lexicon, lines)
  street_at = all_pieces.find_last_where(piece => not piece.is_unit)
    else fail Problem { reason: :no_street, detail: "there's no street before the town" }

  var address = Address { town, postal_code }
  before_street = take_street(lexicon, edit address, all_pieces[street_at])
  has_house_number = not address.house_number.is_empty()
  if not has_house_number
      and all_pieces[..street_at].last_where(piece => not piece.is_unit) is some(piece) {
    doubts.check_piece_before_street(lexicon, piece)
  }

  for at, piece in all_pieces {
    if at > 0 and all_pieces[at - 1].is_unit and not piece.is_unit {
      doubts.check_piece_after_unit(piece)
    }

    if at != street_at and all_pieces.get(at + 1) is some(next) {
      doubts.check_lone_word(piece, next)
    }

    part = if at == street_at { before_street } else { piece.words }
    if part.is_empty() { continue }
    if piece.is_unit {
      address.unit.extend(part)
    } else if roles.is_recipient(lexicon, part, has_house_number, is_first: at == 0) {
      address.recipient.extend(part)
    } else {
      address.building.extend(part)
    }
  }

  doubts.check_address(lexicon, address)
  address
}

// Takes the house number and the street from the piece, and returns the words before them.
fn take_street(lexicon: Lexicon, edit address: Address, piece: Piece) -> Words {
  number = pieces.find_house_number(lexicon, piece.words) else {
    doubts.check_street_without_number(lexicon, piece)
    address.street = street_without_number(lexicon, piece.words)
    return []
  }

  before = piece.words[..number.start]
  doubts.check_words_before_number(lexicon, before, piece.words[number.start])
  address.house_number = piece.words[number.start..number.end].join(" ")
  address.street = space_after_stops(lexicon, piece.words[number.end..])
  if number.end + address.street.size > piece.words.size {
    // This fails for "1 E.8 Mile Road", which now has two house numbers, as "1 E. 8 Mile Road" has.
    _ = pieces.find_house_number(lexicon, piece.words[..number.end].list() + address.street)
  }

  before.list()
}
