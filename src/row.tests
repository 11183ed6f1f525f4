import ./rulebook
import ./samples { example_rules, with_spellings }
import ./splitting

// An address in Ham, and a row for it. `fields` has the recipient, building, unit and street, and
// then any spare fields.
fn pair(rules: rulebook.Rulebook, typed: Str, fields: Str) -> (Address, Row) {
  parts = splitting.split(rules, "{typed}, Ham 12345") catch e { panic("{e.detail}") }
  cells: List<Text> = fields.split('|').map(cell => copy cell)
  row = Row {
    recipient: cells[0],
    building: cells[1],
    unit: cells[2],
    street: cells[3],
    town: "HAM 12345",
    spares: cells[4..].list(),
  }

  (parts, row)
}

fn keeps_numbers(typed: Str, fields: Str, by_hand: Str = "") -> Bool {
  rules = with_spellings(rulebook.parse(example_rules), by_hand)
  (parts, row) = pair(rules, typed, fields)
  row.keeps_numbers(rules, parts)
}

test "a building's number has to be whole, and in the building" {
  typed = "14 Rose Court, Mill Road"
  expect keeps_numbers(typed, each("|14 ROSE CT||MILL RD", "|||MILL RD|B:14 ROSE CT"))
  expect not keeps_numbers(
    typed,
    each(
      "|ROSE CT||MILL RD",
      "|4 ROSE CT||MILL RD",
      "|114 ROSE CT||MILL RD",
      "|ROSE CT||14 MILL RD",
      "|ROSE CT||MILL RD|U:14",
    ),
  )
  expect not keeps_numbers("Block C, 1 Mill Road", "|BLOCK||1 MILL RD")
}

test "a street's number has to be whole, and the house number doesn't pass for it" {
  expect keeps_numbers("PO Box 123", each("|||PO BOX 123", "|||PO BOX|S:123"))
  expect not keeps_numbers("PO Box 123", each("|||PO BOX", "|||PO BOX 12", "|||PO BOX 1|S:23"))
  expect not keeps_numbers("12 County Road 12", "|||12 COUNTY RD")
  expect keeps_numbers("1 1st Avenue", "|||1 FIRST AVE")
  expect not keeps_numbers("1 5th Avenue", "|||1 5 AVE")
}

test "a recipient's number has to be whole" {
  expect keeps_numbers("Department 42, 1 Mill Road", "DEPT 42|||1 MILL RD")
  expect not keeps_numbers("Department 42, 1 Mill Road", "DEPT|||1 MILL RD")
}

test "a unit's numbers have to be in order, but its unit words may change" {
  typed = "Apt 2, Floor 3, 1 Mill Road"
  expect keeps_numbers(typed, each("||APARTMENT 2 FLR 3|1 MILL RD", "||2|1 MILL RD|U:3"))
  expect not keeps_numbers(typed, each("||APT 3 FLR 2|1 MILL RD", "||APT 23|1 MILL RD"))
  expect not keeps_numbers("Flat Old, 1 Mill Road", "||FLAT|1 MILL RD")
}

test "a hand spelling only excuses a lone letter, and not a unit's" {
  by_hand = "building,Ham,4 C Rose House,4 Rs\nunit,Ham,Flat B,F B"
  typed = "Flat B, 4 C Rose House, Mill Road"
  expect keeps_numbers(typed, "|4 RS|F B|MILL RD", by_hand)
  expect not keeps_numbers(typed, each("|C RS|F B|MILL RD", "|4 RS|F|MILL RD"), by_hand)
}

test "nor does it excuse a letter that's next to a building word" {
  name = each("Block C", "C Block", "Bldg C")
  (typed, by_hand) = ("{name}, 1 Mill Road", "building,Ham,{name},B C")
  expect keeps_numbers(typed, "|B C||1 MILL RD", by_hand)
  expect not keeps_numbers(typed, "|B||1 MILL RD", by_hand)
}

fn is_approved(typed: Str, fields: Str, by_hand: Str = "") -> Bool {
  rules = with_spellings(rulebook.parse(example_rules + "[optional words]\nEngland"), by_hand)
  (parts, row) = pair(rules, typed, fields)
  row.has_approved_words(rules, parts)
}

test "a word may be abbreviated, spelled out or moved to a spare field, or removed if it's optional" {
  expect is_approved(
    "Mr Al Ray, 1 Old Mill Ave",
    each("MR AL RAY|||1 OLD MILL AVE", "AL RAY|||1 MILL AV", "MR AL|||1|S:OLD MILL|S:AVENUE|R:RAY"),
  )
}

test "nothing else may be done to a name" {
  expect not is_approved(
    "Mr Al Ray, 1 Old Mill Ave",
    each(
      "MR AL RAY|||1 OLD MIL AVE",
      "MR AL RAY|||1 OLD MILL RD",
      "MR AL RAY|||1 OLD AVE",
      "MR AL RAY|||1 OLD MILL",
      "MR AL RAY|||1 NEW MILL AVE",
      "MR AL RAY|||1 MILL OLD AVE",
      "MR AL RAY|||1 OLD MILL AVE N",
      "MR AL|||1 OLD MILL AVE|B:RAY",
      "MR AL RAY|||1 OLD MILL AVE|RAY",
      "MR AL RAY|||1 OLD MILL AVE|",
    ),
  )
}

test "a change has to be approved for the field that it's made in, and for the word's meaning" {
  expect not is_approved("Old Al Ray, 1 Mill Rd", "AL RAY|||1 MILL RD")
  expect not is_approved("Al North, 1 Mill Rd", "AL N|||1 MILL RD")
  expect not is_approved("1 St Johns Rd", "|||1 STREET JOHNS RD")
  expect not is_approved("1 E Street", "|||1 EAST STREET")
}

test "an abbreviation that two words share can stand for either" {
  expect is_approved(
    "England Engineering, 1 Mill Rd",
    each("ENG|||1 MILL RD", "ENG ENG|||1 MILL RD"),
  )
}

test "a name with a hand spelling has to be written as just that" {
  (typed, by_hand) = ("Al, 1 Mill Rd", "street,Ham,Mill Road,Ml Road")
  expect is_approved(typed, each("AL|||1 ML ROAD", "AL|||1 ML|S:ROAD"), by_hand)
  expect not is_approved(typed, each("AL|||1 MILL RD", "AL|||1 ML RD", "A|||1 ML ROAD"), by_hand)
  expect not is_approved(typed, "AL|||1 ML ROAD", by_hand.replace("Ham", "Ashford"))
}
