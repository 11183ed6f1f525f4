import ./layout { Layout }
import ./samples { fitted, roomy }

test "a street has one spelling in its town, however it's typed" {
  addresses = ["1 High St Ham 11111", "2 High Street Ham 22222", "3 High St Ashford 33333"]
  expect fitted(roomy, addresses)
    == ["1 HIGH STREET|HAM 11111", "2 HIGH STREET|HAM 22222", "3 HIGH ST|ASHFORD 33333"]
}

test "a long house number shortens its street for everyone, and is itself kept" {
  addresses = [
    "1 High Street Ham 11111",
    "100-102 High Street Ham 11111",
    "123456789 High St Ham 11111",
  ]
  expect fitted(Layout { ..roomy, street: 15 }, addresses) == [
    "1 HIGH ST|HAM 11111",
    "100-102 HIGH ST|HAM 11111",
    "too_long: the street \"HIGH STREET\" doesn't fit",
  ]
}

test "the town gives way to the postal code" {
  address = "1 High St, Kingston-upon-Thames 12345-6789"
  expect fitted(Layout { ..roomy, town: 26 }, [address]) == ["1 HIGH ST|KINGSTON THAMES 12345-6789"]
  expect fitted(Layout { ..roomy, town: 26, spare_count: 1 }, [address])
    == ["1 HIGH ST|KINGSTON UPON 12345-6789|T:THAMES"]
  expect fitted(Layout { ..roomy, town: 9, spare_count: 9 }, [address])[0].starts_with("too_long")
}

test "a name loses a word if another field has more need of the spare one" {
  layout = Layout { ..roomy, recipient: 8, street: 10, spare_count: 1 }
  expect fitted(layout, ["Ann, 1 Old Mill Rd, Ham 11111"]) == ["ANN|1 OLD MILL|HAM 11111|S:RD"]
  expect fitted(layout, ["Ann, 1 Old Mill Rd, Ham 11111", "Ann Dorothea, 2 Old Mill Rd, Ham 11111"])
    == ["ANN|1 MILL RD|HAM 11111", "ANN|2 MILL RD|HAM 11111|R:DOROTHEA"]
}

test "the queue says when two parts need the one spare field" {
  layout = Layout { ..roomy, recipient: 8, street: 6, spare_count: 1 }
  expect fitted(layout, ["Ann Dorothea, 2 Mill Rd, Ham 11111"])
    == ["too_long: the street \"MILL RD\" doesn't fit, and another part needs a spare field"]
}

test "a street doesn't take the spare field that its town needs, for the sake of one address" {
  layout = Layout { ..roomy, street: 10, town: 14, spare_count: 1 }
  found = fitted(layout, [
    "1 Mill Rd, Kingston upon Thames 11111",
    "100 Mill Rd, Kingston upon Thames 11111",
  ])
  expect found[0] == "1 MILL RD|KINGSTON 11111|T:THAMES"
  expect found[1].starts_with("too_long")
}

test "the street gives up the spare field to keep two recipients apart" {
  layout = Layout { ..roomy, recipient: 7, street: 10, spare_count: 1 }
  expect fitted(layout, [
    "Mr Al Ray, 1 Old Mill Rd, Ham 11111",
    "Ms Al Ray, 1 Old Mill Rd, Ham 11111",
  ]) == ["MR AL|1 MILL RD|HAM 11111|R:RAY", "MS AL|1 MILL RD|HAM 11111|R:RAY"]
}

test "different recipients don't excuse two buildings that look the same" {
  addresses = [
    "Al, Old Mill House, 1 High St, Ham 11111",
    "Bo, New Mill House, 1 High St, Ham 11111",
  ]
  expect fitted(Layout { ..roomy, building: 10 }, addresses) == [
    "clash: the building \"OLD MILL HOUSE\" would be taken for \"NEW MILL HOUSE\" once it's shortened",
    "BO|MILL HOUSE|1 HIGH ST|HAM 11111",
  ]
}

test "a number in a building or a street is kept, or else the address is queued" {
  addresses = ["4 The Rose Court, Mill Road, Ham 11111", "PO Box 123, Ham 11111"]
  expect fitted(Layout { ..roomy, building: 9, street: 9, spare_count: 0 }, addresses)
    == ["4 ROSE CT|MILL ROAD|HAM 11111", "too_long: the street \"PO BOX 123\" doesn't fit"]
  expect fitted(Layout { ..roomy, street: 9, spare_count: 1 }, addresses)[1]
    == "PO BOX|HAM 11111|S:123"
}

test "a town may be shortened into one of its own names, but not into another town's" {
  layout = Layout { ..roomy, town: 21 }
  address = "1 High St, Kingston upon Thames 11111"
  expect fitted(layout, [address], "[towns]\nKingston upon Thames = Kingston Thames")
    == ["1 HIGH ST|KINGSTON THAMES 11111"]
  expect fitted(layout, [address], "[towns]\nHam = Kingston Thames")
    == ["clash: the town \"KINGSTON UPON THAMES\" would be taken for \"HAM\" once it's shortened"]
}

test "a name isn't shortened into an abbreviation of its neighbor's" {
  streets = ["500 Old North Road, Ham 11111", "5 North Road, Ham 11111"]
  expect fitted(Layout { ..roomy, street: 10 }, streets) == [
    "clash: the street \"OLD NORTH ROAD\" would be taken for \"NORTH ROAD\" once it's shortened",
    "5 NORTH RD|HAM 11111",
  ]
}

test "a name that loses a word doesn't push out the neighbor that it then looks like" {
  streets = ["5 Old Upper Saint John Road, Ham 11111", "5 Upper Saint John Road, Ham 11111"]
  found = fitted(Layout { ..roomy, street: 18 }, streets)
  expect found[0].starts_with("clash") and found[1] == "5 UPPER ST JOHN RD|HAM 11111"

  firms = ["Acme Engineering Limited, 1 High St Ham 11111", "Acme Engineering, 1 High St Ham 11111"]
  expect fitted(Layout { ..roomy, recipient: 11 }, firms)[0].starts_with("clash")
  expect fitted(Layout { ..roomy, recipient: 11 }, [firms[0], firms[0], firms[1]])[2]
    == "ACME ENG|1 HIGH ST|HAM 11111"
}

test "a town isn't shortened into an abbreviation of another" {
  towns = "[towns]\nThe Great North\nGreat North"
  expect fitted(Layout { ..roomy, town: 10 }, ["1 High St, The Great North 11111"], towns) == [
    "clash: the town \"THE GREAT NORTH\" would be taken for \"GREAT NORTH\" once it's shortened",
  ]
}

test "a street isn't shortened so that it runs into its house number" {
  layout = Layout { ..roomy, street: 11 }
  (lettered, plain) = ("7 The B Mill Rd Ham 11111", "7 B Mill Rd Ham 11111")
  queued = "too_long: the street \"THE B MILL RD\" doesn't fit"
  expect fitted(layout, [plain, lettered]) == ["7 B MILL RD|HAM 11111", queued]
  expect fitted(layout, [lettered, plain]) == [queued, "7 B MILL RD|HAM 11111"]
  expect fitted(layout, ["Al, One Tree Hill, Ham 11111"], "[abbreviations]\nOne = 1")
    == ["too_long: the street \"ONE TREE HILL\" doesn't fit"]

  expect fitted(layout, ["7 The K Street Ham 11111", "7 North Mill Rd Ham 11111"])
    == ["7 THE K ST|HAM 11111", "7 N MILL RD|HAM 11111"]
  expect fitted(Layout { ..roomy, street: 7 }, [
    "7 The K Street Ham 11111",
    "7 42 Street Ham 11111",
  ]) == ["7 K ST|HAM 11111", "7 42 ST|HAM 11111"]
}

test "an address of more than 500 characters, as it's given, is queued" {
  addresses = [499, 500, 501].map(length => "Zoë, {length} Mill Lane Ham 11111".pad_end(length))
  expect fitted(roomy, addresses.map(text => text[..])) == [
    "ZOË|499 MILL LANE|HAM 11111",
    "ZOË|500 MILL LANE|HAM 11111",
    "too_long: the address has more than 500 characters",
  ]
}

test "an address that's too long to read keeps no names from its neighbors" {
  long = "2 North Road, Ham{each("", " 11111")}".pad_end(501)
  other = each("5 Old North Road, Ham 11111", "5 N Road, Ham 11111")
  layout = Layout { ..roomy, street: 10 }
  expect fitted(layout, [other, long])[0] == fitted(layout, [other])[0]
}

test "a row that would look like another is queued" {
  expect problem_for(:same_as("0"))
    == Problem { reason: :clash, detail: "it would look the same as 0" }
}

test "a duplicate is accepted, and an address that can't be split keeps its place" {
  expect fitted(roomy, ["1 High St Ham 11111", "?", "1 high st., ham, 11111"]) == [
    "1 HIGH ST|HAM 11111",
    "no_postal_code: the address doesn't end in a postal code",
    "1 HIGH ST|HAM 11111",
  ]
  expect fitted(roomy, []).is_empty()
}
