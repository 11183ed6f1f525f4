import ./layout { Layout }
import ./samples { fitted, roomy, taken_for }
import ./words { words_of }

fn listing(lines: [(Str, Str)]) -> Letters {
  var letters = Letters.new()
  for (letter, replacement) in lines { letters.add(letter, replacement) }
  letters
}

fn written(typed: Str, lines: [(Str, Str)]) -> Text {
  listing(lines).plain_words(words_of(typed)).join(" ")
}

test "a listed letter is replaced, whatever its case and however its accent is typed" {
  letter = each("É", "é", "E\u{301}", "e\u{301}")
  typed = each("Zoé", "ZOÉ", "Zoe\u{301}", "Zoe'\u{301}")
  expect written("{typed} Müller", [(letter, "e"), ("ü", "Ue")]) == "ZOE MUELLER"
}

test "other letters stay as they are" {
  expect written("Èze Søl Éa 4½", [("É", "E")]) == "ÈZE SØL EA 4½"
  expect written("Zoé", []) == "ZOÉ"
}

test "a replacement counts at its full length" {
  expect listing([("Ü", "UE"), ("Щ", "SCH")]).length("ÜЩ É1") == 8
}

test "a line for a letter whose capital is plain changes nothing" {
  expect written("Straße Iğdır ﬁ é", [("ß", "B"), ("ı", "Y"), ("ﬁ", "F")]) == "STRASSE IĞDIR FI É"
}

test "ß and its rare capital are one letter" {
  expect written("STRAẞE", [(each("ß", "ẞ"), "SS")]) == "STRASSE"
  expect listing([("ß", "SS"), ("ẞ", "SZ")]) fails InvalidLetter { .. }
}

test "a letter may have more marks than one character can hold" {
  expect written("ǰa ja", [("ǰ", "ZH")]) == "ZHA JA"
  expect written("ẹ\u{301} ẹ", [("ẹ", "E"), ("e\u{301}\u{323}", "EH")]) == "EH E"
  expect written("ẹ\u{301}", [("ẹ", "E"), ("é", "E")]) == "E"
}

const scraps: List<Text> = [
  "E",
  "J",
  "É",
  "Ẹ",
  "Ø",
  " ",
  "\u{301}",
  "\u{323}",
  "\u{30c}",
  "\u{1dc2}",
]

test "no listed letter is left, even once the marks are composed again" (picks: List<u8>) {
  letters = listing([("É", "E"), ("Ẹ", "EJ"), ("ǰ", "J")])
  plain = letters.plain(picks.map(pick => scraps[Int(pick) % scraps.size]).join(""))
  expect ["É", "Ẹ", "J\u{30c}"].all(letter => not unicode.nfc(plain).contains(letter))
  expect letters.plain(plain) == plain
}

const umlauts = "[letters]\nÄ = AE\nÖ = OE\nÜ = UE\nÉ = E\nÈ = E\n"

test "a listed letter is replaced in each field, each number and each spare field" {
  more_rules = "{umlauts}[towns]\nLübeck\n[postal codes]\nÖ999"
  address = "Zoé Ağa Müller, Flat Ä, Rosé House, 12ü Süd Road, Lübeck Ö123"
  expect fitted(Layout { ..roomy, recipient: 7, spare_count: 1 }, [address], more_rules)
    == ["ZOE AĞA|ROSE HOUSE|FLAT AE|12UE SUED ROAD|LUEBECK OE123|R:MUELLER"]
}

test "a replacement counts at its full length, at each stage" {
  (street, spare_count, found) = each(
    (18, u8(0), "1UE OLD MUEHL ROAD|HAM 11111"),
    (17, u8(1), "1UE OLD MUEHL RD|HAM 11111"),
    (15, u8(1), "1UE OLD MUEHL|HAM 11111|S:ROAD"),
    (15, u8(0), "1UE MUEHL ROAD|HAM 11111"),
    (11, u8(0), "too_long: the street \"OLD MÜHL ROAD\" doesn't fit"),
  )
  expect fitted(Layout { ..roomy, street, spare_count }, ["1ü Old Mühl Road, Ham 11111"], umlauts)
    == [found]
}

test "the word lists match a word with its accents, and their abbreviations are written plain" {
  more_rules = "{umlauts}[abbreviations]\nSüdlich = Sü, Sd\n[optional words]\nPrès"
  addresses = ["1 Südlich Rd, Ham 11111", "1 Près Elm Rd, Ham 11111", "1 Pres Oak Rd, Ham 11111"]
  expect fitted(Layout { ..roomy, street: 8 }, addresses, more_rules) == [
    "1 SUE RD|HAM 11111",
    "1 ELM RD|HAM 11111",
    "too_long: the street \"PRES OAK RD\" doesn't fit",
  ]

  // SD is the shorter of the two, once the Ü is replaced.
  expect fitted(Layout { ..roomy, street: 7 }, ["1 Sü Rd, Ham 11111"], more_rules)
    == ["1 SD RD|HAM 11111"]
}

test "a hand spelling covers a name with its accents, and is written plain" {
  addresses = ["1 Mühl Road, Ham 11111", "1 Muehl Road, Ham 11111"]
  expect fitted(roomy, addresses, umlauts, "street,Ham,Mühl Road,Mü Rd")
    == ["1 MUE RD|HAM 11111", "1 MUEHL ROAD|HAM 11111"]
}

fn plain_clash(field: Str, name: Str, rival: Str) -> Text {
  "clash: the {field} \"{name}\" would be taken for \"{rival}\" once letters are replaced"
}

test "a plain name stays with the neighbor that's typed that way, even if that one is queued" {
  (field, name, address) = each(
    ("recipient", "MÜLLER", "MÜLLER, 1 High St, Ham"),
    ("building", "MÜLLER HOUSE", "MÜLLER HOUSE, 1 High St, Ham"),
    ("unit", "ROOM 1Ü", "ROOM 1Ü, 1 High St, Ham"),
    ("street", "MÜLLER ROAD", "1 MÜLLER ROAD, Ham"),
  )
  (rival, plain) = (name.replace("Ü", "UE"), address.replace("Ü", "UE"))
  clash = plain_clash(field, name, rival)
  found = fitted(roomy, ["{address} 11111", "{address} 11111", "{plain} 22222"], umlauts)
  expect found[..2] == [clash, clash] and found[2].contains("{rival}|")
  expect fitted(roomy, ["{address} 11111", plain], umlauts)[0] == clash
}

test "of two accented names, the one with more addresses gets their plain name, or the first" {
  (acute, grave) = ("1 Rosé Road, Ham 11111", "2 Rosè Road, Ham 11111")
  expect fitted(roomy, [acute, grave], umlauts)
    == [plain_clash("street", "ROSÉ ROAD", "ROSÈ ROAD"), "2 ROSE ROAD|HAM 11111"]
  expect fitted(roomy, [acute, acute, grave], umlauts)[1..]
    == ["1 ROSE ROAD|HAM 11111", plain_clash("street", "ROSÈ ROAD", "ROSÉ ROAD")]
}

test "a name whose plain form is a neighbor's may lose a word, but an abbreviation won't do" {
  streets = ["1 Old Müller Road, Ham 11111", "1 Old Mueller Road, Ham 11111"]
  expect fitted(roomy, streets, umlauts)
    == ["1 MUELLER ROAD|HAM 11111", "1 OLD MUELLER ROAD|HAM 11111"]

  firms = ["Müller Company, 1 High St Ham 11111", "Mueller Company, 1 High St Ham 11111"]
  expect fitted(roomy, firms, umlauts)[0]
    == plain_clash("recipient", "MÜLLER COMPANY", "MUELLER COMPANY")
}

test "a name isn't shortened into its neighbor's plain name" {
  own = "1 Old {each("Müller", "Mueller")} Road, Ham 11111"
  neighbor = "2 Müller Road, Ham{each("", " 11111")}"
  expect fitted(Layout { ..roomy, street: 12 }, [own, own, neighbor], umlauts)[0]
    .ends_with("would be taken for \"MÜLLER ROAD\" once it's shortened")
}

test "a town isn't written as the plain name of another, even one with no address" {
  towns = "{umlauts}[towns]\nOrléans\n{each("Orleans", "Ham = Orleans")}"
  expect fitted(roomy, ["1 High St, Orléans 11111"], towns)[0].starts_with("clash: the town")
  expect fitted(roomy, ["1 High St, Orléans 11111"], "{umlauts}[towns]\nOrléans = Orleans")
    == ["1 HIGH ST|ORLEANS 11111"]
  expect fitted(
    Layout { ..roomy, town: 13 },
    ["1 High St, The Orleans 11111"],
    "{umlauts}[towns]\nOrléans\nThe Orleans",
  )[0].starts_with("clash: the town")
}

test "a hand spelling can part two names with one plain form, but can't take that form" {
  addresses = ["1 Müller Road, Ham 11111", "1 Mueller Road, Ham 11111"]
  expect fitted(roomy, addresses, umlauts, "street,Ham,Müller Road,Muller Rd")
    == ["1 MULLER RD|HAM 11111", "1 MUELLER ROAD|HAM 11111"]
  expect fitted(roomy, addresses, umlauts, "street,Ham,Müller Road,Müller Rd")
    == [taken_for("street", "MÜLLER ROAD", "MÜLLER RD", "MUELLER ROAD"), "1 MUELLER ROAD|HAM 11111"]
}

test "two hand spellings clash if they're the same once they're plain" {
  by_hand = "street,Ham,Mill Road,Mü Rd\nstreet,Ham,Mall Road,Mue Rd"
  expect fitted(roomy, ["1 Mill Road, Ham 11111", "1 Mall Road, Ham 11111"], umlauts, by_hand) == [
    taken_for("street", "MILL ROAD", "MÜ RD", "MALL ROAD"),
    taken_for("street", "MALL ROAD", "MUE RD", "MILL ROAD"),
  ]
}

const french =
  "[street words]\nAllée\n[abbreviations]\nAllée = All\nChâteau = Chât\n[letters]\nÉ = E\nÂ = A"

test "a row's abbreviations stand for the plain forms of their words" {
  layout = Layout { ..roomy, street: 10 }
  expect fitted(layout, ["1 Old Mill Allée, Ham 11111", "2 Mill Allée, Ham"], french)[0]
    .starts_with("clash")
  expect fitted(roomy, ["1 Mill Allée, Ham 11111", "2 Mill Allee, Ham 11111"], french)
    == [plain_clash("street", "MILL ALLÉE", "MILL ALLEE"), "2 MILL ALLEE|HAM 11111"]
  expect fitted(
    roomy,
    ["1 Mall Rd Ham 11111", "2 Mill Allée, Ham"],
    french,
    "street,Ham,Mall Rd,Mill All",
  )[0] == taken_for("street", "MALL RD", "MILL ALL", "MILL ALLÉE")
}

test "a street word is still one in its plain form" {
  streets = ["1 North Allée, Ham 11111", "2 N Allée, Ham 11111"]
  expect fitted(Layout { ..roomy, street: 7 }, streets[..1], french) == ["1 N ALL|HAM 11111"]
  expect fitted(Layout { ..roomy, street: 7 }, streets, french)[0].starts_with("clash")
}

test "an abbreviation that has lost its accent may be that word, or a word of its own" {
  streets = ["1 Château Road, Ham 11111", "2 Chat Road, Ham 11111"]
  expect fitted(roomy, streets, french) == ["1 CHATEAU ROAD|HAM 11111", "2 CHAT ROAD|HAM 11111"]

  layout = Layout { ..roomy, street: 9 }
  expect fitted(layout, streets[..1], french) == ["1 CHAT RD|HAM 11111"]
  found = fitted(layout, streets, french)
  expect found[0].starts_with("clash") and found[1] == "2 CHAT RD|HAM 11111"

  own = "3 Old {each("Château", "Chat")} Road, Ham 11111"
  expect fitted(layout, [own, "1 Château Road, Ham"], french)[0].starts_with("clash")
}

test "a house number isn't written as another on its street, even if that one is queued" {
  (accented, plain) = ("Rose House, 12ä High St, Ham 11111", "12ae High Street, Ham 11111")
  clash = "clash: the house number 12Ä would be taken for 12AE once letters are replaced"
  expect fitted(roomy, [accented, plain], umlauts) == [clash, "12AE HIGH STREET|HAM 11111"]
  expect fitted(roomy, [accented, "12ae High Street, Ham"], umlauts)[0] == clash
  expect fitted(roomy, ["1é High St Ham 11111", "1è High St Ham 11111"], umlauts)
    .all(found => found.starts_with("clash: the house number"))

  other = each(accented, plain.replace("High", "Mill"), plain.replace("Ham", "Ashford"))
  expect fitted(roomy, [accented, other], umlauts)[0] == "ROSE HOUSE|12AE HIGH ST|HAM 11111"
}

test "two points that only a listed letter tells apart never come out identical" {
  addresses = each(
    ["1 High St, Ham É1", "1 High St, Ham E1"],
    ["1 É Mill Rd, Ham 11111", "1 E Mill Rd, Ham 11111"],
  )
  expect fitted(roomy, addresses, "{umlauts}[postal codes]\nÉ9\nE9")[1]
    == "clash: it would look the same as 0"
}

test "a street isn't shortened so that it runs into its house number once it's plain" {
  more_rules = "[abbreviations]\nÖstra = Ö\nÜber = Ü\n[letters]\nÖ = O\nÜ = UE"
  addresses = ["7 Östra Mill Rd Ham 11111", "7 O Mill Rd Ham 11111", "7 Über Mill Rd Ham 11111"]
  expect fitted(Layout { ..roomy, street: 12 }, addresses, more_rules) == [
    "too_long: the street \"ÖSTRA MILL RD\" doesn't fit",
    "7 O MILL RD|HAM 11111",
    "7 UE MILL RD|HAM 11111",
  ]
}
