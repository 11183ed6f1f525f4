import ./layout { Layout }
import ./samples { fitted, roomy }

test "a street has one spelling in its town, however it's typed" {
  addresses = ["1 High St Ham 11111", "2 High Street Ham 22222", "3 High St Ashford 33333"]
  expect fitted(roomy, addresses)
    == ["1 HIGH STREET|HAM 11111", "2 HIGH STREET|HAM 22222", "3 HIGH ST|ASHFORD 33333"]
}

test "a long house number shortens its street for everyone, and is itself kept" {
  addresses = [
    "1 High Street Ham 11111",
    "100-102 High Street Ham 11111",
    "123456789 High St Ham 11111",
  ]
  expect fitted(Layout { ..roomy, street: 15 }, addresses) == [
    "1 HIGH ST|HAM 11111",
    "100-102 HIGH ST|HAM 11111",
    "too_long: the street \"HIGH STREET\" doesn't fit",
  ]
}

test "the town gives way to the postal code" {
  address = "1 High St, Kingston-upon-Thames 12345-6789"
  expect fitted(Layout { ..roomy, town: 26 }, [address]) == ["1 HIGH ST|KINGSTON THAMES 12345-6789"]
  expect fitted(Layout { ..roomy, town: 26, spare_count: 1 }, [address])
    == ["1 HIGH ST|KINGSTON UPON 12345-6789|T:THAMES"]
  expect fitted(Layout { ..roomy, town: 9, spare_count: 9 }, [address])[0].starts_with("too_long")
}

test "a name loses a word if another field has more need of the spare one" {
  layout = Layout { ..roomy, recipient: 8, street: 10, spare_count: 1 }
  expect fitted(layout, ["Ann, 1 Old Mill Rd, Ham 11111"]) == ["ANN|1 OLD MILL|HAM 11111|S:RD"]
  expect fitted(layout, ["Ann, 1 Old Mill Rd, Ham 11111", "Ann Dorothea, 2 Old Mill Rd, Ham 11111"])
    == ["ANN|1 MILL RD|HAM 11111", "ANN|2 MILL RD|HAM 11111|R:DOROTHEA"]
}

test "the queue says when two parts need the one spare field" {
  layout = Layout { ..roomy, recipient: 8, street: 6, spare_count: 1 }
  expect fitted(layout, ["Ann Dorothea, 2 Mill Rd, Ham 11111"])
    == ["too_long: the street \"MILL RD\" doesn't fit, and another part needs a spare field"]
}

test "a street doesn't take the spare field that its town needs, for the sake of one address" {
  layout = Layout { ..roomy, street: 10, town: 14, spare_count: 1 }
  found = fitted(layout, [
    "1 Mill Rd, Kingston upon Thames 11111",
    "100 Mill Rd, Kingston upon Thames 11111",
  ])
  expect found[0] == "1 MILL RD|KINGSTON 11111|T:THAMES"
  expect found[1].starts_with("too_long")
}

test "the street gives up the spare field to keep two recipients apart" {
  layout = Layout { ..roomy, recipient: 7, street: 10, spare_count: 1 }
  expect fitted(layout, [
    "Mr Al Ray, 1 Old Mill Rd, Ham 11111",
    "Ms Al Ray, 1 Old Mill Rd, Ham 11111",
  ]) == ["MR AL|1 MILL RD|HAM 11111|R:RAY", "MS AL|1 MILL RD|HAM 11111|R:RAY"]
}

test "different recipients don't excuse two buildings that look the same" {
  addresses = [
    "Al, Old Mill House, 1 High St, Ham 11111",
    "Bo, New Mill House, 1 High St, Ham 11111",
  ]
  expect fitted(Layout { ..roomy, building: 10 }, addresses) == [
    "clash: the building \"OLD MILL HOUSE\" would be taken for \"NEW MILL HOUSE\" once it's shortened",
    "BO|MILL HOUSE|1 HIGH ST|HAM 11111",
  ]
}
