import random
import ./drawing { one_of }
import ./layout { Layout }
import ./samples { fitted, roomy, taken_for }

test "a street has one spelling in its town, however it's typed" {
  addresses = ["1 High St Ham 11111", "2 High Street Ham 22222", "3 High St Ashford 33333"]
  expect fitted(roomy, addresses)
    == ["1 HIGH STREET|HAM 11111", "2 HIGH STREET|HAM 22222", "3 HIGH ST|ASHFORD 33333"]
}

test "punctuation doesn't give a street a second spelling" {
  (plain, typed) = each(
    ("Ann, 1 Pen y Bryn Road", "Ann, 1 Pen-y-Bryn Road"),
    ("Ann, 1 St John's Road", "Ann, 1 St John´s Road"),
    ("Ann, 1 St John's Road", "Ann, 1 St.-Johns Road:"),
    ("Ann, 1 High Street", "Ann, \"1 High St\""),
    ("P.O. Box 1", "P.O.Box 1"),
  )
  found = fitted(roomy, ["{plain}, Ham 11111", "{typed}, Ham 11111"])
  expect found[0] == found[1]
}

test "a full stop between a compass point and a number doesn't make another street" {
  expect fitted(roomy, ["1 W.42nd Street, Ham 11111", "2 W 42nd Street, Ham 11111"])
    == ["1 W 42ND STREET|HAM 11111", "2 W 42ND STREET|HAM 11111"]

  neighbor = each("1 W.42nd Street, Ham 11111", "1 W.42nd Street, Petersham, Ham 11111")
  expect fitted(Layout { ..roomy, street: 12 }, ["2 Old West 42nd Street, Ham 11111", neighbor])[0]
    .starts_with("clash")
}

test "a bracket around a unit isn't part of its number" {
  expect fitted(roomy, ["12 High St (Flat 2), Ham 11111"]) == ["FLAT 2|12 HIGH ST|HAM 11111"]
}

test "a word processor's line break parts a recipient from a building" {
  expect fitted(roomy, ["Ann\u{b}Rose House\u{b}12 High St\u{b}Ham 11111"])
    == ["ANN|ROSE HOUSE|12 HIGH ST|HAM 11111"]
}

test "a long house number shortens its street for everyone, and is itself kept" {
  addresses = [
    "1 High Street Ham 11111",
    "100-102 High Street Ham 11111",
    "123456789 High St Ham 11111",
  ]
  expect fitted(Layout { ..roomy, street: 15 }, addresses) == [
    "1 HIGH ST|HAM 11111",
    "100-102 HIGH ST|HAM 11111",
    "too_long: the street \"HIGH STREET\" doesn't fit",
  ]
}

test "a town is known by its approved abbreviation, even if that's one letter" {
  expect fitted(roomy, ["1 High St, W. Ham 11111"]) == ["1 HIGH ST|WEST HAM 11111"]
  expect fitted(roomy, ["1 High St W Ham 11111"])
    == ["unclear: W may belong to the street or to the town"]
}

test "the town gives way to the postal code" {
  address = "1 High St, Kingston-upon-Thames 12345-6789"
  expect fitted(Layout { ..roomy, town: 26 }, [address]) == ["1 HIGH ST|KINGSTON THAMES 12345-6789"]
  expect fitted(Layout { ..roomy, town: 26, spare_count: 1 }, [address])
    == ["1 HIGH ST|KINGSTON UPON 12345-6789|T:THAMES"]
  expect fitted(Layout { ..roomy, town: 9, spare_count: 9 }, [address])[0].starts_with("too_long")
}

test "a name loses a word if another field has more need of the spare one" {
  layout = Layout { ..roomy, recipient: 8, street: 10, spare_count: 1 }
  expect fitted(layout, ["Ann, 1 Old Mill Rd, Ham 11111"]) == ["ANN|1 OLD MILL|HAM 11111|S:RD"]
  expect fitted(layout, ["Ann, 1 Old Mill Rd, Ham 11111", "Ann Dorothea, 2 Old Mill Rd, Ham 11111"])
    == ["ANN|1 MILL RD|HAM 11111", "ANN|2 MILL RD|HAM 11111|R:DOROTHEA"]
}

test "the queue says when two parts need the one spare field" {
  layout = Layout { ..roomy, recipient: 8, street: 6, spare_count: 1 }
  expect fitted(layout, ["Ann Dorothea, 2 Mill Rd, Ham 11111"])
    == ["too_long: the street \"MILL RD\" doesn't fit, and another part needs a spare field"]
}

test "a street doesn't take the spare field that its town needs, for the sake of one address" {
  layout = Layout { ..roomy, street: 10, town: 14, spare_count: 1 }
  found = fitted(layout, [
    "1 Mill Rd, Kingston upon Thames 11111",
    "100 Mill Rd, Kingston upon Thames 11111",
  ])
  expect found[0] == "1 MILL RD|KINGSTON 11111|T:THAMES"
  expect found[1].starts_with("too_long")
}

test "the street gives up the spare field to keep two recipients apart" {
  layout = Layout { ..roomy, recipient: 7, street: 10, spare_count: 1 }
  expect fitted(layout, [
    "Mr Al Ray, 1 Old Mill Rd, Ham 11111",
    "Ms Al Ray, 1 Old Mill Rd, Ham 11111",
  ]) == ["MR AL|1 MILL RD|HAM 11111|R:RAY", "MS AL|1 MILL RD|HAM 11111|R:RAY"]
}

test "different recipients don't excuse two buildings that look the same" {
  addresses = [
    "Al, Old Mill House, 1 High St, Ham 11111",
    "Bo, New Mill House, 1 High St, Ham 11111",
  ]
  expect fitted(Layout { ..roomy, building: 10 }, addresses) == [
    "clash: the building \"OLD MILL HOUSE\" would be taken for \"NEW MILL HOUSE\" once it's shortened",
    "BO|MILL HOUSE|1 HIGH ST|HAM 11111",
  ]
}

test "a number in a building or a street is kept, or else the address is queued" {
  addresses = ["4 The Rose Court, Mill Road, Ham 11111", "PO Box 123, Ham 11111"]
  expect fitted(Layout { ..roomy, building: 9, street: 9, spare_count: 0 }, addresses)
    == ["4 ROSE CT|MILL ROAD|HAM 11111", "too_long: the street \"PO BOX 123\" doesn't fit"]
  expect fitted(Layout { ..roomy, street: 9, spare_count: 1 }, addresses)[1]
    == "PO BOX|HAM 11111|S:123"
}

test "a street isn't shortened into one whose only address can't be split" {
  neighbor = each(
    "2 Gloucester Road, Ham",
    "2 Gloucester Rd, Ham TW10 6F",
    "2 Gloucester Road Petersham, Ham TW10 6FF",
    "2 Gloucester Road, Petersham, Ham TW10 6FF",
    "Flat 2 Gloucester Road, Ham TW10 6FF",
  )
  found = fitted(Layout { ..roomy, street: 18 }, ["5 Old Gloucester Road, Ham TW10 6FF", neighbor])
  expect found[0].starts_with("clash: the street \"OLD GLOUCESTER ROAD\" would be taken for")
}

test "a queued address keeps its street's name when a comma or a letter follows its number" {
  neighbor = each("2, Broadway, Petersham, Ham 11111", "2 A Broadway, Petersham, Ham 11111")
  expect fitted(Layout { ..roomy, street: 11 }, ["5 Old Broadway, Ham 11111", neighbor])[0]
    .starts_with("clash")
}

test "an address that can't be split doesn't hold back its own street, or another town's" {
  other = each(
    "2 Old Gloucester Road, Ham",
    "Flat 2 Old Gloucester Road, Ham TW10 6FF",
    "2 Gloucester Road, Ashford",
  )
  expect fitted(Layout { ..roomy, street: 18 }, ["5 Old Gloucester Road, Ham TW10 6FF", other])[0]
    == "5 GLOUCESTER ROAD|HAM TW10 6FF"
}

test "a building isn't shortened into one whose address has no postal code" {
  addresses = ["Old Mill House, 1 High St, Ham 11111", "Mill House, 1 High St, Ham"]
  expect fitted(Layout { ..roomy, building: 10 }, addresses)[0].starts_with("clash")
}

test "a town may be shortened into one of its own names, but not into another town's" {
  layout = Layout { ..roomy, town: 21 }
  address = "1 High St, Kingston upon Thames 11111"
  expect fitted(layout, [address], "[towns]\nKingston upon Thames = Kingston Thames")
    == ["1 HIGH ST|KINGSTON THAMES 11111"]
  expect fitted(layout, [address], "[towns]\nHam = Kingston Thames")
    == ["clash: the town \"KINGSTON UPON THAMES\" would be taken for \"HAM\" once it's shortened"]
}

test "a name isn't shortened into an abbreviation of its neighbor's" {
  streets = ["500 Old North Road, Ham 11111", "5 North Road, Ham 11111"]
  expect fitted(Layout { ..roomy, street: 10 }, streets) == [
    "clash: the street \"OLD NORTH ROAD\" would be taken for \"NORTH ROAD\" once it's shortened",
    "5 NORTH RD|HAM 11111",
  ]
}

test "a name that loses a word doesn't push out the neighbor that it then looks like" {
  streets = ["5 Old Upper Saint John Road, Ham 11111", "5 Upper Saint John Road, Ham 11111"]
  found = fitted(Layout { ..roomy, street: 18 }, streets)
  expect found[0].starts_with("clash") and found[1] == "5 UPPER ST JOHN RD|HAM 11111"

  firms = ["Acme Engineering Limited, 1 High St Ham 11111", "Acme Engineering, 1 High St Ham 11111"]
  expect fitted(Layout { ..roomy, recipient: 11 }, firms)[0].starts_with("clash")
  expect fitted(Layout { ..roomy, recipient: 11 }, [firms[0], firms[0], firms[1]])[2]
    == "ACME ENG|1 HIGH ST|HAM 11111"
}

test "a town isn't shortened into an abbreviation of another" {
  towns = "[towns]\nThe Great North\nGreat North"
  expect fitted(Layout { ..roomy, town: 10 }, ["1 High St, The Great North 11111"], towns) == [
    "clash: the town \"THE GREAT NORTH\" would be taken for \"GREAT NORTH\" once it's shortened",
  ]
}

test "a street isn't shortened so that it runs into its house number" {
  layout = Layout { ..roomy, street: 11 }
  (lettered, plain) = ("7 The B Mill Rd Ham 11111", "7 B Mill Rd Ham 11111")
  queued = "too_long: the street \"THE B MILL RD\" doesn't fit"
  expect fitted(layout, [plain, lettered]) == ["7 B MILL RD|HAM 11111", queued]
  expect fitted(layout, [lettered, plain]) == [queued, "7 B MILL RD|HAM 11111"]
  expect fitted(layout, ["Al, One Tree Hill, Ham 11111"], "[abbreviations]\nOne = 1")
    == ["too_long: the street \"ONE TREE HILL\" doesn't fit"]

  expect fitted(layout, ["7 The K Street Ham 11111", "7 North Mill Rd Ham 11111"])
    == ["7 THE K ST|HAM 11111", "7 N MILL RD|HAM 11111"]
  expect fitted(Layout { ..roomy, street: 7 }, [
    "7 The K Street Ham 11111",
    "7 42 Street Ham 11111",
  ]) == ["7 K ST|HAM 11111", "7 42 ST|HAM 11111"]
}

test "an address of more than 500 characters, as it's given, is queued" {
  addresses = [499, 500, 501].map(length => "Zoë, {length} Mill Lane Ham 11111".pad_end(length))
  expect fitted(roomy, addresses.map(text => text[..])) == [
    "ZOË|499 MILL LANE|HAM 11111",
    "ZOË|500 MILL LANE|HAM 11111",
    "too_long: the address has more than 500 characters",
  ]
}

test "an address that's too long to read keeps no names from its neighbors" {
  long = "2 North Road, Ham{each("", " 11111")}".pad_end(501)
  other = each("5 Old North Road, Ham 11111", "5 N Road, Ham 11111")
  layout = Layout { ..roomy, street: 10 }
  expect fitted(layout, [other, long])[0] == fitted(layout, [other])[0]
}

test "a row that would look like another is queued" {
  expect problem_for(:same_as("0"))
    == Problem { reason: :clash, detail: "it would look the same as 0" }
}

test "a duplicate is accepted, and an address that can't be split keeps its place" {
  expect fitted(roomy, ["1 High St Ham 11111", "?", "1 high st., ham, 11111"]) == [
    "1 HIGH ST|HAM 11111",
    "no_postal_code: the address doesn't end in a postal code",
    "1 HIGH ST|HAM 11111",
  ]
  expect fitted(roomy, []).is_empty()
}

const jumble: List<Text> = [
  "", "", ",", "1", "2b", "1/2", "1st", "First", "&", "b", "N", "North", "The", "Old", "Mill", "Mé",
  "Ho", "Ct", "Flat", "Apt", "No", "#", "St", "Saint", "Rd", "Hwy", "S:", "U:1",
]

// The directory refuses a row that breaks a rule, and that's a panic.
test "jumbled addresses are fitted or queued, and never crash" (seed: u64) {
  var rng = random.new(seed)
  layout = Layout {
    recipient: 1 + rng.below(9),
    building: 1 + rng.below(9),
    unit: 1 + rng.below(9),
    street: 1 + rng.below(14),
    town: 9,
    spare: 1 + rng.below(9),
    spare_count: u8(rng.below(4)),
  }

  addresses = List.filled_by(40, _ => {
    picks = List.filled_by(6, _ => one_of(edit rng, jumble))
    "{picks[..3].join(" ")}, {rng.below(2)} {picks[3..].join(" ")} Rd, Ham 11111"
  })

  expect fitted(layout, addresses.map(text => text[..])).size == 40
}

const umlauts = "[letters]\nÄ = AE\nÖ = OE\nÜ = UE\nÉ = E\nÈ = E\n"

test "a listed letter is replaced in each field, each number and each spare field" {
  more_rules = "{umlauts}[towns]\nLübeck\n[postal codes]\nÖ999"
  address = "Zoé Ağa Müller, Flat Ä, Rosé House, 12ü Süd Road, Lübeck Ö123"
  expect fitted(Layout { ..roomy, recipient: 7, spare_count: 1 }, [address], more_rules)
    == ["ZOE AĞA|ROSE HOUSE|FLAT AE|12UE SUED ROAD|LUEBECK OE123|R:MUELLER"]
}

test "a replacement counts at its full length, at each stage" {
  (street, spare_count, found) = each(
    (18, u8(0), "1UE OLD MUEHL ROAD|HAM 11111"),
    (17, u8(1), "1UE OLD MUEHL RD|HAM 11111"),
    (15, u8(1), "1UE OLD MUEHL|HAM 11111|S:ROAD"),
    (15, u8(0), "1UE MUEHL ROAD|HAM 11111"),
    (11, u8(0), "too_long: the street \"OLD MÜHL ROAD\" doesn't fit"),
  )
  expect fitted(Layout { ..roomy, street, spare_count }, ["1ü Old Mühl Road, Ham 11111"], umlauts)
    == [found]
}

test "the word lists match a word with its accents, and their abbreviations are written plain" {
  more_rules = "{umlauts}[abbreviations]\nSüdlich = Sü, Sd\n[optional words]\nPrès"
  addresses = ["1 Südlich Rd, Ham 11111", "1 Près Elm Rd, Ham 11111", "1 Pres Oak Rd, Ham 11111"]
  expect fitted(Layout { ..roomy, street: 8 }, addresses, more_rules) == [
    "1 SUE RD|HAM 11111",
    "1 ELM RD|HAM 11111",
    "too_long: the street \"PRES OAK RD\" doesn't fit",
  ]

  // SD is the shorter of the two, once the Ü is replaced.
  expect fitted(Layout { ..roomy, street: 7 }, ["1 Sü Rd, Ham 11111"], more_rules)
    == ["1 SD RD|HAM 11111"]
}

test "a hand spelling covers a name with its accents, and is written plain" {
  addresses = ["1 Mühl Road, Ham 11111", "1 Muehl Road, Ham 11111"]
  expect fitted(roomy, addresses, umlauts, "street,Ham,Mühl Road,Mü Rd")
    == ["1 MUE RD|HAM 11111", "1 MUEHL ROAD|HAM 11111"]
}

fn plain_clash(field: Str, name: Str, rival: Str) -> Text {
  "clash: the {field} \"{name}\" would be taken for \"{rival}\" once letters are replaced"
}

test "a plain name stays with the neighbor that's typed that way, even if that one is queued" {
  (field, name, address) = each(
    ("recipient", "MÜLLER", "MÜLLER, 1 High St, Ham"),
    ("building", "MÜLLER HOUSE", "MÜLLER HOUSE, 1 High St, Ham"),
    ("unit", "ROOM 1Ü", "ROOM 1Ü, 1 High St, Ham"),
    ("street", "MÜLLER ROAD", "1 MÜLLER ROAD, Ham"),
  )
  (rival, plain) = (name.replace("Ü", "UE"), address.replace("Ü", "UE"))
  clash = plain_clash(field, name, rival)
  found = fitted(roomy, ["{address} 11111", "{address} 11111", "{plain} 22222"], umlauts)
  expect found[..2] == [clash, clash] and found[2].contains("{rival}|")
  expect fitted(roomy, ["{address} 11111", plain], umlauts)[0] == clash
}

test "of two accented names, the one with more addresses gets their plain name, or the first" {
  (acute, grave) = ("1 Rosé Road, Ham 11111", "2 Rosè Road, Ham 11111")
  expect fitted(roomy, [acute, grave], umlauts)
    == [plain_clash("street", "ROSÉ ROAD", "ROSÈ ROAD"), "2 ROSE ROAD|HAM 11111"]
  expect fitted(roomy, [acute, acute, grave], umlauts)[1..]
    == ["1 ROSE ROAD|HAM 11111", plain_clash("street", "ROSÈ ROAD", "ROSÉ ROAD")]
}

test "a name whose plain form is a neighbor's may lose a word, but an abbreviation won't do" {
  streets = ["1 Old Müller Road, Ham 11111", "1 Old Mueller Road, Ham 11111"]
  expect fitted(roomy, streets, umlauts)
    == ["1 MUELLER ROAD|HAM 11111", "1 OLD MUELLER ROAD|HAM 11111"]

  firms = ["Müller Company, 1 High St Ham 11111", "Mueller Company, 1 High St Ham 11111"]
  expect fitted(roomy, firms, umlauts)[0]
    == plain_clash("recipient", "MÜLLER COMPANY", "MUELLER COMPANY")
}

test "a name isn't shortened into its neighbor's plain name" {
  own = "1 Old {each("Müller", "Mueller")} Road, Ham 11111"
  neighbor = "2 Müller Road, Ham{each("", " 11111")}"
  expect fitted(Layout { ..roomy, street: 12 }, [own, own, neighbor], umlauts)[0]
    .ends_with("would be taken for \"MÜLLER ROAD\" once it's shortened")
}

test "a town isn't written as the plain name of another, even one with no address" {
  towns = "{umlauts}[towns]\nOrléans\n{each("Orleans", "Ham = Orleans")}"
  expect fitted(roomy, ["1 High St, Orléans 11111"], towns)[0].starts_with("clash: the town")
  expect fitted(roomy, ["1 High St, Orléans 11111"], "{umlauts}[towns]\nOrléans = Orleans")
    == ["1 HIGH ST|ORLEANS 11111"]
  expect fitted(
    Layout { ..roomy, town: 13 },
    ["1 High St, The Orleans 11111"],
    "{umlauts}[towns]\nOrléans\nThe Orleans",
  )[0].starts_with("clash: the town")
}

test "a hand spelling can part two names with one plain form, but can't take that form" {
  addresses = ["1 Müller Road, Ham 11111", "1 Mueller Road, Ham 11111"]
  expect fitted(roomy, addresses, umlauts, "street,Ham,Müller Road,Muller Rd")
    == ["1 MULLER RD|HAM 11111", "1 MUELLER ROAD|HAM 11111"]
  expect fitted(roomy, addresses, umlauts, "street,Ham,Müller Road,Müller Rd")
    == [taken_for("street", "MÜLLER ROAD", "MÜLLER RD", "MUELLER ROAD"), "1 MUELLER ROAD|HAM 11111"]
}

test "two hand spellings clash if they're the same once they're plain" {
  by_hand = "street,Ham,Mill Road,Mü Rd\nstreet,Ham,Mall Road,Mue Rd"
  expect fitted(roomy, ["1 Mill Road, Ham 11111", "1 Mall Road, Ham 11111"], umlauts, by_hand) == [
    taken_for("street", "MILL ROAD", "MÜ RD", "MALL ROAD"),
    taken_for("street", "MALL ROAD", "MUE RD", "MILL ROAD"),
  ]
}

const french =
  "[street words]\nAllée\n[abbreviations]\nAllée = All\nChâteau = Chât\n[letters]\nÉ = E\nÂ = A"

test "a row's abbreviations stand for the plain forms of their words" {
  layout = Layout { ..roomy, street: 10 }
  expect fitted(layout, ["1 Old Mill Allée, Ham 11111", "2 Mill Allée, Ham"], french)[0]
    .starts_with("clash")
  expect fitted(roomy, ["1 Mill Allée, Ham 11111", "2 Mill Allee, Ham 11111"], french)
    == [plain_clash("street", "MILL ALLÉE", "MILL ALLEE"), "2 MILL ALLEE|HAM 11111"]
  expect fitted(
    roomy,
    ["1 Mall Rd Ham 11111", "2 Mill Allée, Ham"],
    french,
    "street,Ham,Mall Rd,Mill All",
  )[0] == taken_for("street", "MALL RD", "MILL ALL", "MILL ALLÉE")
}

test "a street word is still one in its plain form" {
  streets = ["1 North Allée, Ham 11111", "2 N Allée, Ham 11111"]
  expect fitted(Layout { ..roomy, street: 7 }, streets[..1], french) == ["1 N ALL|HAM 11111"]
  expect fitted(Layout { ..roomy, street: 7 }, streets, french)[0].starts_with("clash")
}

test "an abbreviation that has lost its accent may be that word, or a word of its own" {
  streets = ["1 Château Road, Ham 11111", "2 Chat Road, Ham 11111"]
  expect fitted(roomy, streets, french) == ["1 CHATEAU ROAD|HAM 11111", "2 CHAT ROAD|HAM 11111"]

  layout = Layout { ..roomy, street: 9 }
  expect fitted(layout, streets[..1], french) == ["1 CHAT RD|HAM 11111"]
  found = fitted(layout, streets, french)
  expect found[0].starts_with("clash") and found[1] == "2 CHAT RD|HAM 11111"

  own = "3 Old {each("Château", "Chat")} Road, Ham 11111"
  expect fitted(layout, [own, "1 Château Road, Ham"], french)[0].starts_with("clash")
}

test "a house number isn't written as another on its street, even if that one is queued" {
  (accented, plain) = ("Rose House, 12ä High St, Ham 11111", "12ae High Street, Ham 11111")
  clash = "clash: the house number 12Ä would be taken for 12AE once letters are replaced"
  expect fitted(roomy, [accented, plain], umlauts) == [clash, "12AE HIGH STREET|HAM 11111"]
  expect fitted(roomy, [accented, "12ae High Street, Ham"], umlauts)[0] == clash
  expect fitted(roomy, ["1é High St Ham 11111", "1è High St Ham 11111"], umlauts)
    .all(found => found.starts_with("clash: the house number"))

  other = each(accented, plain.replace("High", "Mill"), plain.replace("Ham", "Ashford"))
  expect fitted(roomy, [accented, other], umlauts)[0] == "ROSE HOUSE|12AE HIGH ST|HAM 11111"
}

test "two points that only a listed letter tells apart never come out identical" {
  addresses = each(
    ["1 High St, Ham É1", "1 High St, Ham E1"],
    ["1 É Mill Rd, Ham 11111", "1 E Mill Rd, Ham 11111"],
  )
  expect fitted(roomy, addresses, "{umlauts}[postal codes]\nÉ9\nE9")[1]
    == "clash: it would look the same as 0"
}

test "a street isn't shortened so that it runs into its house number once it's plain" {
  more_rules = "[abbreviations]\nÖstra = Ö\nÜber = Ü\n[letters]\nÖ = O\nÜ = UE"
  addresses = ["7 Östra Mill Rd Ham 11111", "7 O Mill Rd Ham 11111", "7 Über Mill Rd Ham 11111"]
  expect fitted(Layout { ..roomy, street: 12 }, addresses, more_rules) == [
    "too_long: the street \"ÖSTRA MILL RD\" doesn't fit",
    "7 O MILL RD|HAM 11111",
    "7 UE MILL RD|HAM 11111",
  ]
}
