// Decides whether a part that's neither the street nor a unit is a recipient or a building.
import ./lexicon { Lexicon }
import ./problem { unclear }
import ./words { is_label, is_number }

// `unexplained` is a building unless it reads as a street, so that it counts as part of the
// delivery point.
type Role = recipient | building | second_street | unexplained

// The best that a part has. DR is DOCTOR in DR ANN LEE, but it may be DRIVE in 12 MILL DR.
type RecipientWord = clear | may_be_street_word | absent

// `leads` is true of the address's first part, unless that begins with a number.
table role_by_words(recipient_word: RecipientWord, is_building: Bool, leads: Bool) -> Role {
  :clear              | _     | _     => :recipient      // ACME LTD, DR GREGORY HOUSE
  _                   | false | true  => :recipient      // ANN LEE
  :may_be_street_word | _     | _     => :second_street  // 12 MILL DR
  :absent             | true  | _     => :building       // ROSE HOUSE, BLOCK C
  :absent             | false | false => :unexplained    // DUNROAMIN, after ANN LEE
}

// Returns false for a building. It fails if the part may be both, or may have a street or a unit.
pub fn is_recipient(
  lexicon: Lexicon,
  part: [Text],
  has_house_number: Bool,
  is_first: Bool,
) -> Bool {
  // FLAT GF may be a unit, but the last word shows what GROUND FORCE LTD and PUMP ROOM COTTAGE are.
  if part.any(word => lexicon.marks(:unit, word))
      and not is_recipient_or_building_word(lexicon, part[part.size - 1]) {
    fail unclear("\"{part.join(" ")}\" may have a unit in it")
  }

  recipient_word = recipient_word_in(lexicon, part)
  is_building = ends_as_building(lexicon, part)

  // DR GREGORY HOUSE is too short to hold both.
  if recipient_word != :absent and is_building and part.size > 3 {
    fail unclear("\"{part.join(" ")}\" may be a recipient and a building")
  }

  role = role_by_words(recipient_word, is_building, leads: is_first and not is_number(part[0]))
  may_be_second_street = match role {
    :recipient => not has_house_number and has_street_address_inside(lexicon, part)
    :building => false
    :second_street => true
    :unexplained => is_street_as_a_whole(lexicon, part)
  }

  if may_be_second_street { fail unclear("\"{part.join(" ")}\" may be a second street") }
  role == :recipient
}

// A part that ends in such a word isn't searched for a unit.
pub fn is_recipient_or_building_word(lexicon: Lexicon, word: Str) -> Bool {
  lexicon.marks_but_not_street(:recipient, word) or lexicon.marks(:building, word)
}

// An abbreviation of a street word is in doubt after a number, or at the end of a name.
fn recipient_word_in(lexicon: Lexicon, part: [Text]) -> RecipientWord {
  var found = RecipientWord.absent
  for at, word in part {
    if not lexicon.marks(:recipient, word) { continue }
    is_in_doubt = lexicon.is_abbreviation(:street, word)
      and lexicon.marks(:street, word)
      and ((at > 0 and at == part.size - 1) or part[..at].any(before => is_number(before)))
    if not is_in_doubt { return :clear }
    found = :may_be_street_word
  }

  found
}

// True of ROSE HOUSE and BLOCK C.
fn ends_as_building(lexicon: Lexicon, part: [Text]) -> Bool {
  match part {
    [.., word, label] if is_label(label) => lexicon.marks(:building, word)
    else => lexicon.marks(:building, part[part.size - 1])
  }
}

// True of ANN LEE 12 HIGH STREET, but the last word shows what 21 MILL STREET LTD is.
fn has_street_address_inside(lexicon: Lexicon, part: [Text]) -> Bool {
  number_at = part.find_where(word => is_number(word)) else return false
  part[number_at + 1..].any(word => lexicon.may_be_marker(:street, word))
    and not lexicon.marks_but_not_street(:recipient, part[part.size - 1])
}

// True of MILL HILL and 12 HIGH STREET WEST.
fn is_street_as_a_whole(lexicon: Lexicon, part: [Text]) -> Bool {
  lexicon.marks(:street, part[part.size - 1])
    or (is_number(part[0]) and part.any(word => lexicon.marks(:street, word)))
}
