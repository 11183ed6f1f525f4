import ./layout { Field }
import ./rulebook
import ./samples { example_rules }
import ./words { words_of }

fn complaint(field: Field, name: Str, spelling: Str, more_rules: Str = "") -> Text? {
  lexicon = rulebook.parse(example_rules + more_rules).lexicon
  var spellings = HandSpellings.new()
  spellings.add(lexicon, HandSpelling {
    name: LocalName { field, town: ["HAM"], words: words_of(name) },
    spelling: words_of(spelling),
    cells: (name, spelling),
  }) catch e {
    return e.message
  }

  none
}

test "a spelling has to keep each word with a digit, in order" {
  field = each(Field.all)
  expect complaint(field, "Room 12b Floor 3", each("Rm 12B F 3", "No 12b 3 4")) is none
  expect complaint(field, "Room 12b Floor 3", each("Rm 12 F 3", "Rm12B 3", "Rm 3"))
    == "the spelling drops, changes or moves 12B"
  expect complaint(field, "Room 12b Floor 3", each("Rm 12B", "Rm 3 12B", "Rm 12B 3rd"))
    == "the spelling drops, changes or moves 3"
  expect complaint(field, "Room 3 Floor 3", "Rm 3") is not none
}

test "only a unit has to keep its other words too, apart from its unit words" {
  expect complaint(:unit, "Apt Two B", each("Two B", "A Two B")) is none
  expect complaint(:unit, "Apt Two B", each("Apt 2 B", "Apt Two", "Apt B Two")) is not none
  expect complaint(:street, "John F Kennedy Road", "JFK Rd") is none
}

test "a building has to keep a lone letter that's next to a building word, or its abbreviation" {
  name = each("Block C", "C Block", "Rose Hse C", "C Ho", "Tower C North")
  expect complaint(:building, name, each("Blk", "BlkC", "Blk D"))
    == "the spelling drops, changes or moves C"
  expect complaint(:building, name, each("Blk C", "C")) is none
  expect complaint(each(Field.recipient, :street, :town), name, "Blk") is none

  expect complaint(:building, "4 Block C", "C 4") is not none
  expect complaint(:building, "B C", "B", "[abbreviations]\nBlock = B") is not none
  expect complaint(:building, "John F Kennedy House", "JFK Hse") is none
}

test "a street's spelling can't start like part of a house number" {
  spelling = each("2 Ml Rd", "2 Rd", "1/2 Ml Rd", "½ Ml Rd", "B Ml Rd", "& 4 Rd", "A-B Ml Rd", "M")
  expect complaint(:street, "Mill Road", spelling)
    == "{words_of(spelling)[0]} would look like part of the house number"
  expect complaint(:building, "Mill House", spelling) is none
  expect complaint(:street, "Mill Road", each("N Ml Rd", "M Rd", "2nd Rd", "Ml")) is none
}

test "a street whose name starts like a house number may keep that start" {
  expect complaint(:street, "42 Street", "42 St") is none
  expect complaint(:street, "42 Street", "B 42 St") is not none
  expect complaint(:street, "West 42 Street", "42 St") is not none
  expect complaint(:street, "K Street", "K Strt") is not none
}
