import random
import ./drawing { pick }
import ./samples { example_rules }

// Shows the recipient, building, unit, house number and street of an address in Ham.
fn parts(start: Str) -> Text {
  address = split(rulebook.parse(example_rules), "{start} Ham 12345") catch Problem(e) {
    return "{e.reason.name}: {e.detail}"
  }

  names = [
    address.recipient,
    address.building,
    address.unit,
    [address.house_number],
    address.street,
  ]
  names.map(name => name.join(" ")).join("|")
}

test "an address is split the same way however it's laid out" {
  typed = each(
    "Ann Lee, Rose House, Flat 2, 12 High Street,",
    "Ann Lee\nFlat 2, Rose House\n12, High Street\n",
    "ann lee flat 2 rose house 12 high street",
    "Ann Lee; Rose House 12 High Street Flat 2",
  )
  expect parts(typed) == "ANN LEE|ROSE HOUSE|FLAT 2|12|HIGH STREET"
}

test "the word lists tell a recipient from a building" {
  expect parts("Rose Court, 1 High St") == "|ROSE COURT||1|HIGH ST"
  expect parts("Block C, Acme Ltd, 1 High St") == "ACME LTD|BLOCK C||1|HIGH ST"
  expect parts("Dr Gregory House, 1 High St") == "DR GREGORY HOUSE|||1|HIGH ST"
  expect parts("Ann Lane, c/o Bo Ray, Dunroamin, High St")
    == "ANN LANE C/O BO RAY|DUNROAMIN|||HIGH ST"
  expect parts("3 Rose Court, 1 High St") == "|3 ROSE COURT||1|HIGH ST"
}

test "streets of other shapes" {
  expect parts("1 Avenue of the Americas") == "|||1|AVENUE OF THE AMERICAS"
  expect parts("1 Main St N") == "|||1|MAIN ST N"
  expect parts("1 County Rd 12") == "|||1|COUNTY RD 12"
  expect parts("P.O. Box 12,") == "||||PO BOX 12"
  expect parts("Ann, Manor House Lane") == "ANN||||MANOR HOUSE LANE"
}

test "an address without a street is refused" {
  expect parts("Flat 2,") == "no_street: there's no street before the town"
  expect parts("1 High St, Petersham,")
    == "no_street: \"PETERSHAM\" has no house number or street word"
}

test "the street is never guessed" {
  expect parts("1 High St, Rose Hill,") == "unclear: \"1 HIGH ST\" may be a second street"
  expect parts("1 High St Petersham") == "unclear: \"PETERSHAM\" may not be part of the street"
  expect parts("1 High St 4B") == "unclear: \"4B\" may not be part of the street"
  expect parts("Flat 2 High St") == "unclear: the unit before \"HIGH ST\" may have the house number"
  expect parts("Block 4 High St") == "unclear: \"BLOCK 4\" may have the house number in it"
  expect parts("Ann, Rose House High St").ends_with("may be a building and a street")
  expect parts("Ann Lee High St").starts_with("unclear: no house number, building or recipient")
  expect parts("Mr Lee Rose House 1 High St").ends_with("may be a recipient and a building")
  expect parts("1 Old St Mary Road") == "unclear: ST may be STREET or SAINT"
}

test "a recipient that may be the real street is refused" {
  (typed, doubt) = each(
    ("Ann Lee, 12 Mill Dr, Mill Hill,", "12 MILL DR"),
    ("Ann Lee, 12 Mill Dr, 4 High St,", "12 MILL DR"),
    ("Ann Lee 12, Mill Dr, Mill Hill,", "MILL DR"),
    ("Ann Lee 12 High Street, Mill Hill,", "ANN LEE 12 HIGH STREET"),
  )
  expect parts(typed) == "unclear: \"{doubt}\" may be a second street"

  expect parts("Acme Ltd, Attn Dr Ann Hill, Mill Dr,") == "ACME LTD ATTN DR ANN HILL||||MILL DR"
  expect parts("21 Mill Street Ltd, Mill Street,") == "21 MILL STREET LTD||||MILL STREET"
  expect parts("Class 3 St Marys School, 1 High St") == "CLASS 3 ST MARYS SCHOOL|||1|HIGH ST"
}

test "a house number before a comma isn't taken for part of another name" {
  before = each("ANN LEE 12", "ROSE HOUSE 12", "12 A", "12 & 14")
  expect parts("{before}, High St") == "unclear: \"{before}\" may have the house number in it"
  expect parts("Flat 2 12, High St") == "unclear: \"12\" may have the house number in it"

  expect parts("Block 12, High St") == "|BLOCK 12|||HIGH ST"
  expect parts("Flat 12, High St") == "||FLAT 12||HIGH ST"
  expect parts("4 Rose Court, Mill Road") == "|4 ROSE COURT|||MILL ROAD"
  expect parts("Studio 54, 1 High St") == "STUDIO 54|||1|HIGH ST"
}

test "the rest of a house number isn't taken for the start of the street" {
  odd = each("12 ½", "12 -14", "12 A & B", "12 A and B", "12 A-B", "12, 14", "1,000", "１２")
  expect parts("Ann, {odd} Great North Mews Road").starts_with("unclear: ")
  expect parts("Ann, 12, 14 Great North Mews").starts_with("unclear: ")
}

test "a building after the house number isn't taken for the start of the street" {
  expect parts(each("12 Rose House High St", "12 Block A High St"))
    .ends_with("may be a building and a street")
}

test "a house number before a unit isn't taken for part of another name" {
  before = each("ANN LEE 12", "12")
  expect parts("{before}, Flat 2, High St")
    == "unclear: \"{before}\" may have the house number in it"
}

test "the rest of a unit's number isn't taken for a building" {
  number = each("1 & 2", "1 TO 3", "A & B")
  expect parts("Unit {number}, 12 High St") == "||UNIT {number}|12|HIGH ST"

  odd = each("Flat 4 B", "Flat 4 B Rose House,", "Apt 2 1/2,", "Unit 1, 2 & 3,")
  expect parts("{odd} 12 High St").ends_with("may be part of the unit's number")
}

test "a unit word isn't left in a recipient or a building" {
  (typed, doubt) = each(
    ("Flat GF 25 Mill Lane", "FLAT GF"),
    ("Mrs Ann Lee Flat FF, 25 Mill Lane,", "MRS ANN LEE FLAT FF"),
    ("Ann Lee, Apt PH 25 Mill Lane,", "APT PH"),
    ("Ann Lee Flat GF Rear, Acme Ltd, 25 Mill Lane,", "ANN LEE FLAT GF REAR"),
    ("Flat GF Block A, 25 Mill Lane,", "FLAT GF BLOCK A"),
  )
  expect parts(typed) == "unclear: \"{doubt}\" may have a unit in it"

  expect parts("Flat GF, 25 Mill Lane,") == "||FLAT GF|25|MILL LANE"
  expect parts("Ground Force Ltd 3 Mill Lane") == "GROUND FORCE LTD|||3|MILL LANE"
  expect parts("Ground Force Ltd, c/o Al, 3 Mill Lane") == "GROUND FORCE LTD C/O AL|||3|MILL LANE"
  expect parts("Pump Room Cottage, 4 Mill Lane,") == "|PUMP ROOM COTTAGE||4|MILL LANE"
}

test "one word that runs into a unit isn't taken for a recipient or a building" {
  (typed, doubt) = each(
    ("First Floor Flat 3, 19 Mill Lane,", "FIRST"),
    ("Ann Lee, Second Floor Flat 3, 19 Mill Lane,", "SECOND"),
    ("Rose House, Top Flat 3 19 Mill Lane", "TOP"),
    ("4 Flat 3, 19 Mill Lane", "4"),
  )
  expect parts(typed) == "unclear: \"{doubt}\" may be part of the unit after it"

  expect parts("First Floor, Flat 3, 19 Mill Lane,") == "||FIRST FLOOR FLAT 3|19|MILL LANE"
  expect parts("Ann Lee Flat 3, 20 Mill Lane,") == "ANN LEE||FLAT 3|20|MILL LANE"
  expect parts("Ann{each(",", ";", "\n")} Flat 3, 20 Mill Lane") == "ANN||FLAT 3|20|MILL LANE"
  expect parts("4, Flat 3, 20 Mill Lane") == "|4|FLAT 3|20|MILL LANE"
  expect parts("Ann 20 Mill Lane Flat 3") == "ANN||FLAT 3|20|MILL LANE"
}

test "a street that may end in a number can't end in just anything" {
  expect parts(each("12 Box Lane Petersham", "12 Highway 61 Petersham", "Box 12 Petersham"))
    == "unclear: \"PETERSHAM\" may not be part of the street"
  expect parts("PO Box 12 Petersham") == "unclear: \"12 PETERSHAM\" may not be part of the street"
  expect parts("Box Cottage 12 Broadway") == "unclear: \"BROADWAY\" may not be part of the street"
  expect parts("Ann Lee Box Lane").starts_with("unclear: no house number, building or recipient")

  expect parts("12 Box Lane") == "|||12|BOX LANE"
  expect parts("12 Highway 61 North") == "|||12|HIGHWAY 61 NORTH"
  expect parts("12 County Road B") == "|||12|COUNTY ROAD B"
}

// Types an address from known parts, and returns it with those parts as `parts` would show them.
fn known_address(edit rng: random.Rng) -> (Text, Text) {
  building = pick(edit rng, "|ROSE HOUSE|BLOCK A|OLD MILL COTTAGE")
  unit = pick(edit rng, "||FLAT 2|FLAT C|FLAT 4 B|UNIT 1 & 2|UNIT A TO C|APT 2 1/2|APT 2 ½")
  number = pick(edit rng, "12|12|12|12B|12 A|12 1/2|12 ½|12 & 14|12 -14|12 A & B|12 A/B|１２")
  street = pick(edit rng, "HIGH STREET|N MAIN STREET|HILL ROAD|5TH AVENUE|TOWER BRIDGE ROAD")
  order: [Text; 4] = match rng.below(4) {
    0 => [unit, building, number, street]
    1 => [building, unit, number, street]
    2 => [building, number, street, unit]
    else => [building, number, unit, street]
  }

  var typed = "ANN LEE,"
  for part in order {
    if not part.is_empty() { typed.add(" {part}{pick(edit rng, "|,")}") }
  }

  (typed, "ANN LEE|{building}|{unit}|{number}|{street}")
}

test "an address is split into the parts that it was made of, or else refused" (seed: u64) {
  var rng = random.new(seed)
  for _ in 0..10 {
    (typed, expected) = known_address(edit rng)
    found = parts(typed)
    expect (typed, found) == (typed, expected)
      or found.starts_with("unclear: ")
      or found.starts_with("no_street: ")
  }
}

// Two homes would be one delivery point if what tells them apart went into another field.
test "all of a unit is filed as the unit, or else the address is refused" (seed: u64) {
  var rng = random.new(seed)
  for _ in 0..10 {
    name = pick(edit rng, "|ANN|ANN LEE|MRS LEE|ACME LTD|ROSE HOUSE|ANN LEE, DUNROAMIN")
    floor = pick(edit rng, "|||2ND FLOOR|GROUND FLOOR|FIRST FLOOR|TOP FLR|REAR")
    flat = pick(edit rng, "FLAT|APT|SUITE|RM") + pick(edit rng, " 3| C| GF| TWO| PH EAST| 3 & 4")

    // Only a comma parts a name from the FIRST of FIRST FLOOR, as README.md says.
    gap = if floor.is_empty() { pick(edit rng, "|,") } else { "," }
    typed = "{name}{gap} {floor} {flat}{pick(edit rng, "|,")} 25 Mill Lane"
    found = parts(typed)
    expect (typed, found.split('|').get(2)) == (typed, "{floor} {flat}".trim())
      or found.starts_with("unclear: ")
  }
}

test "a unit is read the same with or without a space before its number" (seed: u64) {
  var rng = random.new(seed)
  for _ in 0..10 {
    (number, joints) = [
      (pick(edit rng, "2|4B|1-2|1.2|1/2"), "_|-_|:_|(_)|[_]"),
      (pick(edit rng, "B|É|B2"), "-_|:_|(_)"),
    ][rng.below(2)]
    unit = pick(edit rng, "Flat|apt|Room|Rm|Ground Floor Flat|Ground-Floor-Flat|Flat No")
    street = pick(edit rng, "12 High St|12 Mill Dr|12 Rose Court|Mill Dr|12, Broadway")
    name = pick(edit rng, "|Ann|Mrs Ann Lee|Acme Ltd|Unit4 Ltd|Rose House")
    order: [Str; 3] = if rng.below(2) == 0 { [name, "*", street] } else { [name, street, "*"] }
    typed = order.map(part => part + pick(edit rng, " |, ")).join("")
    joined = typed.replace("*", unit + pick(edit rng, joints).replace("_", number))
    expect (joined, parts(joined)) == (joined, parts(typed.replace("*", "{unit} {number}")))
  }
}

// A street address with something else that may be the street after it. `_` is the street word.
fn address_and_more(edit rng: random.Rng, more: Str) -> Text {
  name = pick(edit rng, "|ANN LEE|MRS LEE|DR ANN LEE|ACME LTD|ANN LEE, C/O|ANN, BO RAY|FLAT GF")
  number = pick(edit rng, "12|12B|12 A|12 & 14")
  street = pick(edit rng, "MILL _|OLD MILL _|MILL _ NORTH|DR KING _|PROFESSOR _|_ OF THE ELMS")
  unit = pick(edit rng, "||FLAT 2,")
  "{name}{pick(edit rng, "|,")} {number} {street}, {unit} {pick(edit rng, more)},"
}

fn recipient_in(typed: Str) -> Text {
  found = parts(typed)
  if found.has('|') { found.cut('|').0 } else { "" }
}

test "the house number isn't filed in the recipient if a district follows the street" (seed: u64) {
  var rng = random.new(seed)
  for _ in 0..10 {
    street_word = pick(edit rng, "STREET|ST|DRIVE|DR|COURT|CT")
    typed = address_and_more(edit rng, "MILL HILL|ELM GARDENS").replace("_", street_word)
    expect (typed, recipient_in(typed).contains("12")) == (typed, false)
  }
}

test "abbreviating a street word never moves a house number into the recipient" (seed: u64) {
  var rng = random.new(seed)
  for _ in 0..10 {
    drawn = address_and_more(edit rng, "|MILL HILL|4 HIGH STREET|PO BOX 4")
    typed = drawn.replace(" MILL _", pick(edit rng, " MILL _|, MILL _"))
    if recipient_in(typed.replace("_", "DRIVE")).contains("12") { continue }

    expect (typed, recipient_in(typed.replace("_", "DR")).contains("12")) == (typed, false)
  }
}

test "a street keeps its name, whatever is typed before it" (seed: u64) {
  var rng = random.new(seed)
  number = pick(edit rng, "12|12 A|12 ½|12 -14|12, 14|1,000|12 A to C|12 A-C")
  building = pick(edit rng, "|Rose House|Block A|Old Mill Cottage")
  street = pick(edit rng, "HIGH STREET|HILL ROAD|TOWER BRIDGE ROAD")
  found = parts("Ann Lee, {number} {building} {street}")
  expect found.ends_with("|{street}") or found.starts_with("unclear: ")
}

test "a street is the same with or without a space after an abbreviation's full stop" {
  start = each("Ann, 1", "Flat 2 1 B", "Ann, 1,")
  street = each("_42nd Street", "_42 St", "Old _5th Av", "N._5th St", "Highway _12", "_8 Mile Rd")
  letter = each("W.", "e.")
  joined = parts("{start} {street.replace("_", letter)},")
  expect joined == parts("{start} {street.replace("_", "{letter} ")},")
}

test "a street without a house number is read in the same way" {
  street = each("W.42nd Street", "W.42 Street", "County Road E.5")
  expect parts("Ann, {street},") == parts("Ann, 1 {street},").replace("|1|", "||")
}

test "a full stop stays in any other number" {
  expect parts("Flat A.2, 21 Mill Lane,") == "||FLAT A.2|21|MILL LANE"
  expect parts("Ann W.1, Block E.2, Flat N.3, 4-S.5 Mill Lane,")
    == "ANN W.1|BLOCK E.2|FLAT N.3|4-S.5|MILL LANE"
  expect parts("Block E.2 1 W.42nd St Flat N.3").starts_with("|BLOCK E.2|FLAT N.3|1|")
  expect parts("Ann, E.12 Hill Road,") == "ANN||||E.12 HILL ROAD"
  expect parts("1 Highway A.12,") == "|||1|HIGHWAY A.12"
}

test "an address with commas and plain numbers is never refused" {
  building = each("", "ROSE HOUSE", "BLOCK A")
  unit = each("", "FLAT C", "FLAT 4 B", "UNIT A TO C")
  number = each("12 A", "12 1/2", "12 & 14")
  street = each("N MAIN STREET", "42 STREET", "TOWER BRIDGE ROAD")
  expect parts("Ann Lee, {unit}, {building}, {number} {street},")
    == "ANN LEE|{building}|{unit}|{number}|{street}"
}

const vocabulary: List<Text> = [
  ",", ",", "1", "2b", "1/2", "3rd", "&", "a", "n", "Ann", "Ltd", "Rose", "House", "Court", "Flat",
  "Floor", "#", "St", "Road", "Highway",
]

test "a split keeps every word, once" (picks: List<u8>) {
  start = picks.first_items(9).map(pick => vocabulary[Int(pick) % vocabulary.size]).join(" ")
  address = split(rulebook.parse(example_rules), "{start}, Ham 12345") catch _ { return }
  kept = address.recipient
    + address.building
    + address.unit
    + address.street
    + words.words_of(address.house_number)
  expect kept.sorted() == words.lines_of(start).flatten().sorted()
  expect not address.street.is_empty()
}

test "any text is split or refused, and never crashes" (text: Text) {
  _ = parts(text)
  _ = split(rulebook.parse(example_rules), text) catch _ { return }
}
