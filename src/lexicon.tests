fn sample() -> Lexicon {
  var lexicon = Lexicon.new()
  for word in ["STREET", "ROAD", "AVENUE", "COURT", "CRESCENT"] {
    lexicon.add_marker(:street, word)
  }

  lexicon.add_marker(:unit, "FLAT")
  abbreviations = [
    ("STREET", "STR"),
    ("STREET", "ST"),
    ("SAINT", "ST"),
    ("COURT", "CT"),
    ("CRESCENT", "CT"),
    ("NORTH", "N"),
    ("EAST", "E"),
    ("FIRST", "1ST"),
    ("FLAT", "FL"),
    ("UPPER", "UP"),
  ]

  for field in Field.all {
    for (word, short) in abbreviations { lexicon.add_abbreviation(field, word, short) }
    lexicon.add_optional(field, "UPPER")
  }

  lexicon
}

fn read(field: Field, name: Str) -> Text { sample().reading(field, words.words_of(name)).join(" ") }

test "an abbreviation with two meanings is read by its position" {
  expect read(:street, "St John's St") == "SAINT JOHNS STREET"
  expect read(:street, "High St N") == "HIGH STREET NORTH"
  expect read(:building, "St Mary's") == "SAINT MARYS"
  expect read(:town, "St Albans") == "SAINT ALBANS"
}

test "an abbreviation that's still in doubt is left alone, and reported" {
  expect read(:street, "Rose Ct") == "ROSE CT"
  expect sample().unclear_word(:street, ["ROSE", "CT"]) == ("CT", ["COURT", "CRESCENT"])
  expect sample().unclear_word(:street, ["OLD", "ST", "MARY", "ROAD"]) is some(("ST", _))
  expect sample().unclear_word(:street, ["ST", "MARY", "ROAD"]) is none
}

test "a letter that names a street, a block or a flat isn't an abbreviation" {
  expect read(:street, "N Main St") == "NORTH MAIN STREET"
  expect read(:street, "1st Avenue") == "FIRST AVENUE"
  expect read(:street, "N E Street") == "NORTH E STREET"
  expect read(:street, "Avenue N") == "AVENUE N"
  expect read(:building, "Block E") == "BLOCK E"
  expect read(:unit, "Fl E") == "FLAT E"
  expect read(:unit, "Flat Up") == "FLAT UP"
}

test "a recipient is taken as written" { expect read(:recipient, "St John") == "ST JOHN" }

test "a word may be changed to what's approved and shorter, unless it's a unit's number" {
  (lexicon, letters) = (sample(), Letters.new())
  expect lexicon.changes(letters, :street, "UPPER", "UPPER").map(change => change.text)
    == ["UP", ""]
  expect lexicon.changes(letters, :street, "STR", "STREET").map(change => change.text) == ["ST"]
  expect lexicon.changes(letters, :unit, "UPPER", "UPPER").is_empty()
  expect lexicon.changes(letters, :street, "1ST", "FIRST").is_empty()
}

test "an unclear abbreviation keeps a street's letter, but doesn't make the street a numbered one" {
  var lexicon = sample()
  lexicon.numbered_street_words.add("COURT")
  expect lexicon.reading(:street, ["ROSE", "CT", "E"]) == ["ROSE", "CT", "E"]
  expect not lexicon.is_numbered_street(["ROSE", "CT", "E"])

  expect lexicon.is_numbered_street(["ROSE", "COURT", "E"])
  expect read(:street, "Rose Ct E") == "ROSE CT EAST"
}

fn start_of(street: Str) -> StreetStart { sample().street_start(words.words_of(street)) }

test "a street's start is told from a house number by what follows it" {
  expect start_of(each("", "Mill Road", "N Mill Road", "K Street", "2nd Road", "½ Road")) == :clear
  expect start_of(each("42 Street", "42", "B Mill Road")) == :number_or_name
  expect start_of(each("14 Mill Road", "& 14 Mill Road", "1/2 Broadway")) == :number
  expect start_of(each("½ Mill Road", "A-B Mill Road", "& Mill Road")) == :fragment
  expect start_of(each("M", "½")) == :lone_fragment
}
