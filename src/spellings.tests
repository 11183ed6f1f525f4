import ./rulebook
import ./samples { example_rules, fitted, roomy }

// Every candidate, best first, when each field has this length and a spare field holds 10.
fn ranked(field: Field, name: Str, length: Int, spare_count: u8 = 0) -> List<Text> {
  layout = Layout {
    recipient: length,
    building: length,
    unit: length,
    street: length,
    town: length,
    spare: 10,
    spare_count,
  }

  candidates(Rulebook { ..rulebook.parse(example_rules), layout }, field, words.words_of(name))
    .sorted_by(candidate => candidate.stage_order())
    .map(candidate => ([candidate.spelling.text].list() + candidate.spelling.spares).join("|"))
}

test "abbreviations are tried in the order of the list, and as few as will do" {
  expect ranked(:street, "North Mill Road", 15)
    == ["NORTH MILL ROAD", "NORTH MILL RD", "N MILL ROAD", "N MILL RD"]
  expect ranked(:street, "North Mill Road", 9) == ["N MILL RD"]
  expect ranked(:street, "North Mill Road", 8).is_empty()
}

test "abbreviations come first, then a spare field, then the removal of a word" {
  expect ranked(:street, "Old Mill Road", 11, 1)[0] == "OLD MILL RD"
  expect ranked(:street, "Old Mill Road", 10, 1)[0] == "OLD MILL|S:ROAD"
  expect ranked(:street, "Old Mill Road", 10, 0) == ["MILL ROAD", "MILL RD"]
}

test "a name can take several spare fields, but a word isn't cut" {
  expect ranked(:recipient, "Anna Bo Cy Dorothea", 4, 2) == ["ANNA|R:BO CY|R:DOROTHEA"]
  expect ranked(:recipient, "Anna Dorotheas", 4, 2).is_empty()
  expect ranked(:recipient, "Dorothée", 4, 1) == ["|R:DOROTHÉE"]
}

test "a removal has to leave a name" {
  expect ranked(:street, "New Road", 6) == ["NEW RD"]
  expect ranked(:building, "The Old", 3) == ["OLD", "THE"]
  expect ranked(:unit, "Flat 12b", 3) == ["12B"]
  expect ranked(:unit, "Flat 12b", 2).is_empty()
}

test "the shortest spelling of a very long name is found" {
  expect ranked(:street, "The North ".repeat(40) + "Mill", 84) == ["N ".repeat(40) + "MILL"]
}

test "a number in a building or a street is kept, or else the address is queued" {
  addresses = ["4 The Rose Court, Mill Road, Ham 11111", "PO Box 123, Ham 11111"]
  expect fitted(Layout { ..roomy, building: 9, street: 9, spare_count: 0 }, addresses)
    == ["4 ROSE CT|MILL ROAD|HAM 11111", "too_long: the street \"PO BOX 123\" doesn't fit"]
  expect fitted(Layout { ..roomy, street: 9, spare_count: 1 }, addresses)[1]
    == "PO BOX|HAM 11111|S:123"
}

test "a street isn't shortened so that it runs into its house number" {
  layout = Layout { ..roomy, street: 11 }
  (lettered, plain) = ("7 The B Mill Rd Ham 11111", "7 B Mill Rd Ham 11111")
  queued = "too_long: the street \"THE B MILL RD\" doesn't fit"
  expect fitted(layout, [plain, lettered]) == ["7 B MILL RD|HAM 11111", queued]
  expect fitted(layout, [lettered, plain]) == [queued, "7 B MILL RD|HAM 11111"]
  expect fitted(layout, ["Al, One Tree Hill, Ham 11111"], "[abbreviations]\nOne = 1")
    == ["too_long: the street \"ONE TREE HILL\" doesn't fit"]

  expect fitted(layout, ["7 The K Street Ham 11111", "7 North Mill Rd Ham 11111"])
    == ["7 THE K ST|HAM 11111", "7 N MILL RD|HAM 11111"]
  expect fitted(Layout { ..roomy, street: 7 }, [
    "7 The K Street Ham 11111",
    "7 42 Street Ham 11111",
  ]) == ["7 K ST|HAM 11111", "7 42 ST|HAM 11111"]
}
