// Cuts an address into pieces at its units and its house number, which needn't have commas around
// them.
import unicode
import ./lexicon { Lexicon }
import ./problem { unclear }
import ./words { Words, is_joiner, is_label, is_letter, is_number, is_ordinal, words_of }

pub data Piece { words: Words, is_unit: Bool, starts_line: Bool }

// Where a run of words starts and ends.
pub data Span { start: Int, end: Int }

pub fn cut_at_units(lexicon: Lexicon, lines: [Words]) -> List<Piece> {
  var pieces = List<Piece>()
  for (line, after_comma) in join_lone_numbers(lines) {
    var start = 0, at = 0
    while at < line.size {
      end = unit_end(lexicon, line, at) else {
        at += 1
        continue
      }

      if start < at {
        pieces.push(other_piece(lexicon, line[start..at], start == 0))
      }

      starts_line = at <= after_comma
      pieces.push(Piece { words: line[at..end].list(), is_unit: true, starts_line })
      start = end
      at = end
    }

    if start < line.size { pieces.push(other_piece(lexicon, line[start..], start == 0)) }
  }

  pieces
}

// The comma in "12, High Street" doesn't end a line. Each line comes with the position of the word
// that follows its last comma.
fn join_lone_numbers(lines: [Words]) -> List<(Words, Int)> {
  var joined = List<(Words, Int)>()
  for line in lines {
    if joined.last() is some(([only], _)) and is_number(only) {
      joined[joined.size - 1] = ([only] + line, 1)
    } else {
      joined.push((line, 0))
    }
  }

  joined
}

// Where the unit that starts here ends, as with FLAT 2, APT # 4, 2ND FLOOR or BASEMENT FLAT.
fn unit_end(lexicon: Lexicon, line: [Text], start: Int) -> Int? {
  if is_ordinal(line[start]) {
    return if lexicon.marks(:unit, try line.get(start + 1)) { start + 2 } else { none }
  }

  var at = start
  while at < line.size and lexicon.marks(:unit, line[at]) { at += 1 }
  if at == start { return none }
  if at == line.size {
    // Without a number it's only a unit after a whole name, unlike in 12 RECREATION GROUND.
    return if start == 0 or is_street_or_building_word(lexicon, line[start - 1]) {
      at
    } else {
      none
    }
  }

  if not is_label(line[at]) or is_ordinal(line[at]) { return none }
  var end = at + 1
  while line[end..] is [joiner, other, ..] and is_joiner(joiner) and is_label(other) { end += 2 }
  if line[end..] is [letter] and is_letter(letter) { end + 1 } else { end }
}

// A piece such as FLAT TWO or TOP FLOOR is a unit, unless it has another field's word in it.
fn other_piece(lexicon: Lexicon, words: [Text], starts_line: Bool) -> Piece {
  is_unit = (lexicon.marks(:unit, words[0]) or lexicon.marks(:unit, words[words.size - 1]))
    and not is_number(words[0])
    and not words.any(
      word => is_street_or_building_word(lexicon, word) or lexicon.marks(:recipient, word)
    )
  Piece { words: words.list(), is_unit, starts_line }
}

fn is_street_or_building_word(lexicon: Lexicon, word: Str) -> Bool {
  lexicon.marks(:street, word) or lexicon.marks(:building, word)
}

// Finds the house number in the piece that has the street.
pub fn find_house_number(lexicon: Lexicon, piece: [Text]) -> Span? {
  shape = lexicon.street_shape(piece)
  var numbers = List<Span>(), at = 0
  while at < piece.size {
    if not is_number(piece[at]) {
      at += 1
      continue
    }

    end = lexicon.house_number_end(piece, shape, rest_at: at + 1)
    if end < piece.size { numbers.push(Span { start: at, end }) }
    at = end
  }

  // The best sign is a name and a street word after it, which the 42 of 100 WEST 42 STREET lacks.
  match numbers.filter(number => shape.has_street_after(number.end - 1)) {
    [only] => only
    [] => {
      first = try numbers.first()
      if lexicon.is_numbered_street(piece[..first.start]) { none } else { first }
    }
    else => fail unclear("\"{piece.join(" ")}\" has more than one house number")
  }
}

// Reads W.42ND STREET as W. 42ND STREET. It's only for streets, since the A.2 of FLAT A.2 is one
// number.
pub fn space_after_stops(lexicon: Lexicon, street: [Text]) -> Words {
  var spaced = Words()
  for word in street {
    if word.has('.') { spaced.append(cut_at_stops(lexicon, word)) } else { spaced.push(word) }
  }

  spaced
}

// The E.12 of "E.12 High Street" may be a house number, unlike the W.42 of "W.42 Street".
pub fn street_without_number(lexicon: Lexicon, typed: [Text]) -> Words {
  street = space_after_stops(lexicon, typed)
  may_be_house_number = street[0] != typed[0]
    and is_number(street[1])
    and lexicon.street_shape(street).has_street_after(1)
  if may_be_house_number { typed.list() } else { street }
}

fn cut_at_stops(lexicon: Lexicon, word: Str) -> Words {
  var parts = word.split('.').map(part => copy part)
  for at in 1..parts.size {
    if is_letter(parts[at - 1])
        and lexicon.is_abbreviation(:street, parts[at - 1])
        and parts[at].chars.first() is some(first)
        and unicode.is_digit(first) {
      parts[at].insert(0, " ")
    }
  }

  retyped = parts.join(".")
  if retyped == word { [word] } else { words_of(retyped) }
}
