import random
import ./drawing { one_of }
import ./layout { Layout }
import ./samples { fitted, roomy }

test "a street has one spelling in its town, however it's typed" {
  addresses = ["1 High St Ham 11111", "2 High Street Ham 22222", "3 High St Ashford 33333"]
  expect fitted(roomy, addresses)
    == ["1 HIGH STREET|HAM 11111", "2 HIGH STREET|HAM 22222", "3 HIGH ST|ASHFORD 33333"]
}

test "punctuation doesn't give a street a second spelling" {
  (plain, typed) = each(
    ("Ann, 1 Pen y Bryn Road", "Ann, 1 Pen-y-Bryn Road"),
    ("Ann, 1 St John's Road", "Ann, 1 St John´s Road"),
    ("Ann, 1 St John's Road", "Ann, 1 St.-Johns Road:"),
    ("Ann, 1 High Street", "Ann, \"1 High St\""),
    ("P.O. Box 1", "P.O.Box 1"),
  )
  found = fitted(roomy, ["{plain}, Ham 11111", "{typed}, Ham 11111"])
  expect found[0] == found[1]
}

test "a full stop between a compass point and a number doesn't make another street" {
  expect fitted(roomy, ["1 W.42nd Street, Ham 11111", "2 W 42nd Street, Ham 11111"])
    == ["1 W 42ND STREET|HAM 11111", "2 W 42ND STREET|HAM 11111"]

  neighbor = each("1 W.42nd Street, Ham 11111", "1 W.42nd Street, Petersham, Ham 11111")
  expect fitted(Layout { ..roomy, street: 12 }, ["2 Old West 42nd Street, Ham 11111", neighbor])[0]
    .starts_with("clash")
}

test "a bracket around a unit isn't part of its number" {
  expect fitted(roomy, ["12 High St (Flat 2), Ham 11111"]) == ["FLAT 2|12 HIGH ST|HAM 11111"]
}

test "a word processor's line break parts a recipient from a building" {
  expect fitted(roomy, ["Ann\u{b}Rose House\u{b}12 High St\u{b}Ham 11111"])
    == ["ANN|ROSE HOUSE|12 HIGH ST|HAM 11111"]
}

test "a long house number shortens its street for everyone, and is itself kept" {
  addresses = [
    "1 High Street Ham 11111",
    "100-102 High Street Ham 11111",
    "123456789 High St Ham 11111",
  ]
  expect fitted(Layout { ..roomy, street: 15 }, addresses) == [
    "1 HIGH ST|HAM 11111",
    "100-102 HIGH ST|HAM 11111",
    "too_long: the street \"HIGH STREET\" doesn't fit",
  ]
}

test "a town is known by its approved abbreviation, even if that's one letter" {
  expect fitted(roomy, ["1 High St, W. Ham 11111"]) == ["1 HIGH ST|WEST HAM 11111"]
  expect fitted(roomy, ["1 High St W Ham 11111"])
    == ["unclear: W may belong to the street or to the town"]
}

test "the town gives way to the postal code" {
  address = "1 High St, Kingston-upon-Thames 12345-6789"
  expect fitted(Layout { ..roomy, town: 26 }, [address]) == ["1 HIGH ST|KINGSTON THAMES 12345-6789"]
  expect fitted(Layout { ..roomy, town: 26, spare_count: 1 }, [address])
    == ["1 HIGH ST|KINGSTON UPON 12345-6789|T:THAMES"]
  expect fitted(Layout { ..roomy, town: 9, spare_count: 9 }, [address])[0].starts_with("too_long")
}

test "a name loses a word if another field has more need of the spare one" {
  layout = Layout { ..roomy, recipient: 8, street: 10, spare_count: 1 }
  expect fitted(layout, ["Ann, 1 Old Mill Rd, Ham 11111"]) == ["ANN|1 OLD MILL|HAM 11111|S:RD"]
  expect fitted(layout, ["Ann, 1 Old Mill Rd, Ham 11111", "Ann Dorothea, 2 Old Mill Rd, Ham 11111"])
    == ["ANN|1 MILL RD|HAM 11111", "ANN|2 MILL RD|HAM 11111|R:DOROTHEA"]
}

test "the queue says when two parts need the one spare field" {
  layout = Layout { ..roomy, recipient: 8, street: 6, spare_count: 1 }
  expect fitted(layout, ["Ann Dorothea, 2 Mill Rd, Ham 11111"])
    == ["too_long: the street \"MILL RD\" doesn't fit, and another part needs a spare field"]
}

test "a street doesn't take the spare field that its town needs, for the sake of one address" {
  layout = Layout { ..roomy, street: 10, town: 14, spare_count: 1 }
  found = fitted(layout, [
    "1 Mill Rd, Kingston upon Thames 11111",
    "100 Mill Rd, Kingston upon Thames 11111",
  ])
  expect found[0] == "1 MILL RD|KINGSTON 11111|T:THAMES"
  expect found[1].starts_with("too_long")
}

test "the street gives up the spare field to keep two recipients apart" {
  layout = Layout { ..roomy, recipient: 7, street: 10, spare_count: 1 }
  expect fitted(layout, [
    "Mr Al Ray, 1 Old Mill Rd, Ham 11111",
    "Ms Al Ray, 1 Old Mill Rd, Ham 11111",
  ]) == ["MR AL|1 MILL RD|HAM 11111|R:RAY", "MS AL|1 MILL RD|HAM 11111|R:RAY"]
}

test "different recipients don't excuse two buildings that look the same" {
  addresses = [
    "Al, Old Mill House, 1 High St, Ham 11111",
    "Bo, New Mill House, 1 High St, Ham 11111",
  ]
  expect fitted(Layout { ..roomy, building: 10 }, addresses) == [
    "clash: the building \"OLD MILL HOUSE\" would be taken for \"NEW MILL HOUSE\" once it's shortened",
    "BO|MILL HOUSE|1 HIGH ST|HAM 11111",
  ]
}

test "a number in a building or a street is kept, or else the address is queued" {
  addresses = ["4 The Rose Court, Mill Road, Ham 11111", "PO Box 123, Ham 11111"]
  expect fitted(Layout { ..roomy, building: 9, street: 9, spare_count: 0 }, addresses)
    == ["4 ROSE CT|MILL ROAD|HAM 11111", "too_long: the street \"PO BOX 123\" doesn't fit"]
  expect fitted(Layout { ..roomy, street: 9, spare_count: 1 }, addresses)[1]
    == "PO BOX|HAM 11111|S:123"
}

test "a street isn't shortened into one whose only address can't be split" {
  neighbor = each(
    "2 Gloucester Road, Ham",
    "2 Gloucester Rd, Ham TW10 6F",
    "2 Gloucester Road Petersham, Ham TW10 6FF",
    "2 Gloucester Road, Petersham, Ham TW10 6FF",
    "Flat 2 Gloucester Road, Ham TW10 6FF",
  )
  found = fitted(Layout { ..roomy, street: 18 }, ["5 Old Gloucester Road, Ham TW10 6FF", neighbor])
  expect found[0].starts_with("clash: the street \"OLD GLOUCESTER ROAD\" would be taken for")
}

test "a queued address keeps its street's name when a comma or a letter follows its number" {
  neighbor = each("2, Broadway, Petersham, Ham 11111", "2 A Broadway, Petersham, Ham 11111")
  expect fitted(Layout { ..roomy, street: 11 }, ["5 Old Broadway, Ham 11111", neighbor])[0]
    .starts_with("clash")
}

test "an address that can't be split doesn't hold back its own street, or another town's" {
  other = each(
    "2 Old Gloucester Road, Ham",
    "Flat 2 Old Gloucester Road, Ham TW10 6FF",
    "2 Gloucester Road, Ashford",
  )
  expect fitted(Layout { ..roomy, street: 18 }, ["5 Old Gloucester Road, Ham TW10 6FF", other])[0]
    == "5 GLOUCESTER ROAD|HAM TW10 6FF"
}

test "a building isn't shortened into one whose address has no postal code" {
  addresses = ["Old Mill House, 1 High St, Ham 11111", "Mill House, 1 High St, Ham"]
  expect fitted(Layout { ..roomy, building: 10 }, addresses)[0].starts_with("clash")
}

test "a town may be shortened into one of its own names, but not into another town's" {
  layout = Layout { ..roomy, town: 21 }
  address = "1 High St, Kingston upon Thames 11111"
  expect fitted(layout, [address], "[towns]\nKingston upon Thames = Kingston Thames")
    == ["1 HIGH ST|KINGSTON THAMES 11111"]
  expect fitted(layout, [address], "[towns]\nHam = Kingston Thames")
    == ["clash: the town \"KINGSTON UPON THAMES\" would be taken for \"HAM\" once it's shortened"]
}

test "a name isn't shortened into an abbreviation of its neighbor's" {
  streets = ["500 Old North Road, Ham 11111", "5 North Road, Ham 11111"]
  expect fitted(Layout { ..roomy, street: 10 }, streets) == [
    "clash: the street \"OLD NORTH ROAD\" would be taken for \"NORTH ROAD\" once it's shortened",
    "5 NORTH RD|HAM 11111",
  ]
}

test "a name that loses a word doesn't push out the neighbor that it then looks like" {
  streets = ["5 Old Upper Saint John Road, Ham 11111", "5 Upper Saint John Road, Ham 11111"]
  found = fitted(Layout { ..roomy, street: 18 }, streets)
  expect found[0].starts_with("clash") and found[1] == "5 UPPER ST JOHN RD|HAM 11111"

  firms = ["Acme Engineering Limited, 1 High St Ham 11111", "Acme Engineering, 1 High St Ham 11111"]
  expect fitted(Layout { ..roomy, recipient: 11 }, firms)[0].starts_with("clash")
  expect fitted(Layout { ..roomy, recipient: 11 }, [firms[0], firms[0], firms[1]])[2]
    == "ACME ENG|1 HIGH ST|HAM 11111"
}

test "a town isn't shortened into an abbreviation of another" {
  towns = "[towns]\nThe Great North\nGreat North"
  expect fitted(Layout { ..roomy, town: 10 }, ["1 High St, The Great North 11111"], towns) == [
    "clash: the town \"THE GREAT NORTH\" would be taken for \"GREAT NORTH\" once it's shortened",
  ]
}

test "a street isn't shortened so that it runs into its house number" {
  layout = Layout { ..roomy, street: 11 }
  (lettered, plain) = ("7 The B Mill Rd Ham 11111", "7 B Mill Rd Ham 11111")
  queued = "too_long: the street \"THE B MILL RD\" doesn't fit"
  expect fitted(layout, [plain, lettered]) == ["7 B MILL RD|HAM 11111", queued]
  expect fitted(layout, [lettered, plain]) == [queued, "7 B MILL RD|HAM 11111"]
  expect fitted(layout, ["Al, One Tree Hill, Ham 11111"], "[abbreviations]\nOne = 1")
    == ["too_long: the street \"ONE TREE HILL\" doesn't fit"]

  expect fitted(layout, ["7 The K Street Ham 11111", "7 North Mill Rd Ham 11111"])
    == ["7 THE K ST|HAM 11111", "7 N MILL RD|HAM 11111"]
  expect fitted(Layout { ..roomy, street: 7 }, [
    "7 The K Street Ham 11111",
    "7 42 Street Ham 11111",
  ]) == ["7 K ST|HAM 11111", "7 42 ST|HAM 11111"]
}

test "an address of more than 500 characters, as it's given, is queued" {
  addresses = [499, 500, 501].map(length => "Zoë, {length} Mill Lane Ham 11111".pad_end(length))
  expect fitted(roomy, addresses.map(text => text[..])) == [
    "ZOË|499 MILL LANE|HAM 11111",
    "ZOË|500 MILL LANE|HAM 11111",
    "too_long: the address has more than 500 characters",
  ]
}

test "an address that's too long to read keeps no names from its neighbors" {
  long = "2 North Road, Ham{each("", " 11111")}".pad_end(501)
  other = each("5 Old North Road, Ham 11111", "5 N Road, Ham 11111")
  layout = Layout { ..roomy, street: 10 }
  expect fitted(layout, [other, long])[0] == fitted(layout, [other])[0]
}

test "a row that would look like another is queued" {
  expect problem_for(:same_as("0"))
    == Problem { reason: :clash, detail: "it would look the same as 0" }
}

test "a duplicate is accepted, and an address that can't be split keeps its place" {
  expect fitted(roomy, ["1 High St Ham 11111", "?", "1 high st., ham, 11111"]) == [
    "1 HIGH ST|HAM 11111",
    "no_postal_code: the address doesn't end in a postal code",
    "1 HIGH ST|HAM 11111",
  ]
  expect fitted(roomy, []).is_empty()
}

const jumble: List<Text> = [
  "", "", ",", "1", "2b", "1/2", "1st", "First", "&", "b", "N", "North", "The", "Old", "Mill", "Mé",
  "Ho", "Ct", "Flat", "Apt", "No", "#", "St", "Saint", "Rd", "Hwy", "S:", "U:1",
]

// The directory refuses a row that breaks a rule, and that's a panic.
test "jumbled addresses are fitted or queued, and never crash" (seed: u64) {
  var rng = random.new(seed)
  layout = Layout {
    recipient: 1 + rng.below(9),
    building: 1 + rng.below(9),
    unit: 1 + rng.below(9),
    street: 1 + rng.below(14),
    town: 9,
    spare: 1 + rng.below(9),
    spare_count: u8(rng.below(4)),
  }

  addresses = List.filled_by(40, _ => {
    picks = List.filled_by(6, _ => one_of(edit rng, jumble))
    "{picks[..3].join(" ")}, {rng.below(2)} {picks[3..].join(" ")} Rd, Ham 11111"
  })

  expect fitted(layout, addresses.map(text => text[..])).size == 40
}
