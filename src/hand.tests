import ./layout { Field, Layout }
import ./rulebook
import ./samples { example_rules, fitted, may_be, roomy, taken_for }
import ./words { words_of }

fn complaint(field: Field, name: Str, spelling: Str, more_rules: Str = "") -> Text? {
  lexicon = rulebook.parse(example_rules + more_rules).lexicon
  var spellings = HandSpellings.new()
  spellings.add(lexicon, HandSpelling {
    name: LocalName { field, town: ["HAM"], words: words_of(name) },
    spelling: words_of(spelling),
    cells: (name, spelling),
  }) catch e {
    return e.message
  }

  none
}

test "a spelling has to keep each word with a digit, in order" {
  field = each(Field.all)
  expect complaint(field, "Room 12b Floor 3", each("Rm 12B F 3", "No 12b 3 4")) is none
  expect complaint(field, "Room 12b Floor 3", each("Rm 12 F 3", "Rm12B 3", "Rm 3"))
    == "the spelling drops, changes or moves 12B"
  expect complaint(field, "Room 12b Floor 3", each("Rm 12B", "Rm 3 12B", "Rm 12B 3rd"))
    == "the spelling drops, changes or moves 3"
  expect complaint(field, "Room 3 Floor 3", "Rm 3") is not none
}

test "only a unit has to keep its other words too, apart from its unit words" {
  expect complaint(:unit, "Apt Two B", each("Two B", "A Two B")) is none
  expect complaint(:unit, "Apt Two B", each("Apt 2 B", "Apt Two", "Apt B Two")) is not none
  expect complaint(:street, "John F Kennedy Road", "JFK Rd") is none
}

test "a building has to keep a lone letter that's next to a building word, or its abbreviation" {
  name = each("Block C", "C Block", "Rose Hse C", "C Ho", "Tower C North")
  expect complaint(:building, name, each("Blk", "BlkC", "Blk D"))
    == "the spelling drops, changes or moves C"
  expect complaint(:building, name, each("Blk C", "C")) is none
  expect complaint(each(Field.recipient, :street, :town), name, "Blk") is none

  expect complaint(:building, "4 Block C", "C 4") is not none
  expect complaint(:building, "B C", "B", "[abbreviations]\nBlock = B") is not none
  expect complaint(:building, "John F Kennedy House", "JFK Hse") is none
}

test "a street's spelling can't start like part of a house number" {
  spelling = each("2 Ml Rd", "2 Rd", "1/2 Ml Rd", "½ Ml Rd", "B Ml Rd", "& 4 Rd", "A-B Ml Rd", "M")
  expect complaint(:street, "Mill Road", spelling)
    == "{words_of(spelling)[0]} would look like part of the house number"
  expect complaint(:building, "Mill House", spelling) is none
  expect complaint(:street, "Mill Road", each("N Ml Rd", "M Rd", "2nd Rd", "Ml")) is none
}

test "a street whose name starts like a house number may keep that start" {
  expect complaint(:street, "42 Street", "42 St") is none
  expect complaint(:street, "42 Street", "B 42 St") is not none
  expect complaint(:street, "West 42 Street", "42 St") is not none
  expect complaint(:street, "K Street", "K Strt") is not none
}

test "a hand spelling covers its name in its town, however it's typed and even if it would fit" {
  addresses = ["1 High St Ham 11111", "2 high street Ham 22222", "3 High St Ashford 33333"]
  expect fitted(roomy, addresses, by_hand: "street,Ham,High St,Hgh Rd")
    == ["1 HGH RD|HAM 11111", "2 HGH RD|HAM 22222", "3 HIGH ST|ASHFORD 33333"]
}

test "each of the five fields can be spelled by hand" {
  by_hand = """
    recipient,Ham,J Smith Ltd,Smiths
    building,Ham,Rose Hse,Rs
    unit,Ham,Apartment 2,A 2
    street,Ham,First Avenue,Frst
    town,Ham,,Hm
    """
  address = "J Smith Ltd, Apt 2, Rose House, 1 1st Ave, Ham 11111"
  expect fitted(roomy, [address, address.replace("Ltd", "Limited")], by_hand: by_hand)
    == ["SMITHS|RS|A 2|1 FRST|HM 11111", "J SMITH LIMITED|RS|A 2|1 FRST|HM 11111"]
}

test "a unit's hand spelling covers it, whether or not either has a space before the number" {
  address = "{each("Flat 2", "Flat-2", "Flat2")}, 1 High St, Ham 11111"
  row = each("Flat 2,Apt 2", "Flat-2,Apt 2", "Flat2,Apt2")
  expect fitted(roomy, [address], by_hand: "unit,Ham,{row}") == ["APT 2|1 HIGH ST|HAM 11111"]
}

test "a hand spelling may continue in a spare field, but is never shortened" {
  addresses = ["1 Mill Rd Ham 11111", "100 Mill Rd Ham 11111"]
  (layout, by_hand) = (Layout { ..roomy, street: 15 }, "street,Ham,Mill Rd,The Mill Road")
  expect fitted(Layout { ..layout, spare_count: 1 }, addresses, by_hand: by_hand)
    == ["1 THE MILL|HAM 11111|S:ROAD", "100 THE MILL|HAM 11111|S:ROAD"]
  expect fitted(layout, addresses, by_hand: by_hand) == [
    "1 THE MILL ROAD|HAM 11111",
    "too_long: the street \"MILL RD\", spelled \"THE MILL ROAD\" by hand, doesn't fit",
  ]
}

test "a hand spelling doesn't change how an address is read" {
  addresses = ["1 N Road, Ham 11111", "2 North Road, Ham 11111", "3 Mill Road, Hm 11111"]
  found = fitted(roomy, addresses, by_hand: "street,Ham,N Road,En Rd\ntown,Ham,,Hm")
  expect found[0] == may_be("N ROAD", "NORTH ROAD") and found[2].starts_with("unknown_town")
}

test "a hand spelling that can be read as a neighbor's name is queued, even if that one is" {
  spelling = each("NORTH ROAD", "NORTH RD", "N RD")
  by_hand = "street,Ham,Northgate Road,{spelling}"
  own = "1 Northgate Road, Ham 11111"
  clash = taken_for("street", "NORTHGATE ROAD", spelling, "NORTH ROAD")
  expect fitted(roomy, [own, "2 North Road, Ham"], by_hand: by_hand)[0] == clash

  // The neighbor keeps every abbreviation of its name, though it has fewer addresses.
  addresses = [own, own, "200000 North Road, Ham 11111"]
  expect fitted(Layout { ..roomy, street: 12 }, addresses, by_hand: by_hand)
    == [clash, clash, "200000 N RD|HAM 11111"]
}

test "a recipient's hand spelling can't be read as a neighbor's by any abbreviation" {
  addresses = ["Al Engineering, 1 High St Ham 11111", "Al England, 1 High St Ham 11111"]
  expect fitted(roomy, addresses, by_hand: "recipient,Ham,Al Engineering,Al Eng") == [
    taken_for("recipient", "AL ENGINEERING", "AL ENG", "AL ENGLAND"),
    "AL ENGLAND|1 HIGH ST|HAM 11111",
  ]
}

test "two neighbors with the same hand spelling are queued, but only where they're neighbors" {
  by_hand = "building,Ham,Rose House,R House\nbuilding,Ham,Reed House,R Hse"
  addresses = [
    "Rose House, 1 High St Ham 11111",
    "Reed House, 1 High St Ham {each("11111", "22222")}",
    "Rose House, 2 High St Ham 11111",
  ]
  expect fitted(roomy, addresses.map(text => text[..]), by_hand: by_hand) == [
    taken_for("building", "ROSE HOUSE", "R HOUSE", "REED HOUSE"),
    taken_for("building", "REED HOUSE", "R HSE", "ROSE HOUSE"),
    "R HOUSE|2 HIGH ST|HAM 11111",
  ]
}

test "a name that's spelled by hand as itself doesn't lose to a neighbor's hand spelling" {
  by_hand = "street,Ham,Mill Road,Mill Rd\nstreet,Ham,Millpond Road,Mill Rd"
  expect fitted(roomy, ["1 Mill Road Ham 11111", "1 Millpond Road Ham 11111"], by_hand: by_hand)
    == ["1 MILL RD|HAM 11111", taken_for("street", "MILLPOND ROAD", "MILL RD", "MILL ROAD")]
}

test "a name that's spelled by hand is still kept from its neighbors" {
  addresses = ["1 Mill Road Ham 11111", "1 Old Mill Road Ham 11111"]
  found = fitted(Layout { ..roomy, street: 9 }, addresses, by_hand: "street,Ham,Mill Road,Ml")
  expect found[0] == "1 ML|HAM 11111" and found[1].starts_with("clash")
}

test "a hand spelling beats an automatic one that has more addresses" {
  (own, other) = ("1 Millpond Road Ham 11111", "1 The Old Mill Road Ham 11111")
  by_hand = "street,Ham,Millpond Road,Old Mill Rd"
  expect fitted(Layout { ..roomy, street: 13 }, [own, other, other], by_hand: by_hand)
    == ["1 OLD MILL RD|HAM 11111", "1 THE MILL RD|HAM 11111", "1 THE MILL RD|HAM 11111"]

  found =
    fitted(Layout { ..roomy, street: 9 }, [own, other, other], by_hand: by_hand.replace("Old ", ""))
  expect found[0] == "1 MILL RD|HAM 11111"
  expect found[1].starts_with(
    "clash: the street \"THE OLD MILL ROAD\" would be taken for \"MILLPOND"
  )
}

test "a hand spelling for a name that no address has is kept from nobody" {
  by_hand = "street,Ham,New Mill Road,Mill Rd"
  expect fitted(Layout { ..roomy, street: 9 }, ["1 Old Mill Road Ham 11111"], by_hand: by_hand)
    == ["1 MILL RD|HAM 11111"]
}

test "a town's neighbors are all the listed towns, under any of their names" {
  address = "1 High St, Ashford 11111"
  expect fitted(roomy, [address], by_hand: "town,Ashford,,Ashford Kent")
    == ["1 HIGH ST|ASHFORD KENT 11111"]
  expect fitted(roomy, [address], by_hand: "town,Ashford,,Springfield Illinois")
    == [taken_for("town", "ASHFORD", "SPRINGFIELD ILLINOIS", "SPRINGFIELD IL")]
  expect fitted(roomy, [address], by_hand: "town,Ashford,,Ash\ntown,Ham,,Ash")
    == [taken_for("town", "ASHFORD", "ASH", "HAM")]
}
