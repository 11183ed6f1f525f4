import ./layout { Layout }
import ./samples { example_rules, fitted, roomy }
import ./rulebook

// Shows each unit in brackets.
fn cut(address: Str) -> Text {
  pieces = cut_at_units(rulebook.parse(example_rules).lexicon, words.lines_of(address))
  pieces
    .map(piece => {
      text = piece.words.join(" ")
      if piece.is_unit { "[{text}]" } else { text }
    })
    .join("|")
}

fn house_number(piece: Str) -> Text? {
  all_words = words.words_of(piece)
  span = try find_house_number(rulebook.parse(example_rules).lexicon, all_words)
  all_words[span.start..span.end].join(" ")
}

test "a unit is found wherever it stands" {
  expect cut("Ann Lee Flat 2 12 High St") == "ANN LEE|[FLAT 2]|12 HIGH ST"
  expect cut("12 High St Apt #4 b") == "12 HIGH ST|[APT # 4 B]"
  expect cut("Suite C 2nd Floor 12 High St") == "[SUITE C]|[2ND FLOOR]|12 HIGH ST"
  expect cut("12 High St Basement Flat") == "12 HIGH ST|[BASEMENT FLAT]"
  expect cut("Flat Two, Top Floor, 12, High St") == "[FLAT TWO]|[TOP FLOOR]|12 HIGH ST"
}

test "a unit word in another name isn't a unit" {
  expect cut("Ground Works Ltd, Flat Iron Building") == "GROUND WORKS LTD|FLAT IRON BUILDING"
  expect cut("12 Flat Lane, 12 Recreation Ground") == "12 FLAT LANE|12 RECREATION GROUND"
}

test "the whole of a house number is found" {
  expect house_number("Rose House 12b High St") == "12B"
  expect house_number("12 1/2 High St") == "12 1/2"
  expect house_number("12 & 14 High St") == "12 & 14"
  expect house_number("12 A High St") == "12 A"
  expect house_number("12 Broadway") == "12"
}

test "a number or a letter in the street's name isn't the house number" {
  expect house_number(each("7 N Main St", "7 K Street", "7 West 42 Street", "7 Highway 61 N"))
    == "7"
  expect house_number(each("5th Avenue", "County Road 12 East", "PO Box 7", "High St")) is none
}

test "two house numbers are for a person to sort out" {
  expect house_number("3 Rose Court 12 High St") fails problem.Problem { reason: :unclear, .. }
}

test "a full stop between a compass point and a number doesn't make another street" {
  expect fitted(roomy, ["1 W.42nd Street, Ham 11111", "2 W 42nd Street, Ham 11111"])
    == ["1 W 42ND STREET|HAM 11111", "2 W 42ND STREET|HAM 11111"]

  neighbor = each("1 W.42nd Street, Ham 11111", "1 W.42nd Street, Petersham, Ham 11111")
  expect fitted(Layout { ..roomy, street: 12 }, ["2 Old West 42nd Street, Ham 11111", neighbor])[0]
    .starts_with("clash")
}
