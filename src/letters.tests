import ./words { words_of }

fn listing(lines: [(Str, Str)]) -> Letters {
  var letters = Letters.new()
  for (letter, replacement) in lines { letters.add(letter, replacement) }
  letters
}

fn written(typed: Str, lines: [(Str, Str)]) -> Text {
  listing(lines).plain_words(words_of(typed)).join(" ")
}

test "a listed letter is replaced, whatever its case and however its accent is typed" {
  letter = each("É", "é", "E\u{301}", "e\u{301}")
  typed = each("Zoé", "ZOÉ", "Zoe\u{301}", "Zoe'\u{301}")
  expect written("{typed} Müller", [(letter, "e"), ("ü", "Ue")]) == "ZOE MUELLER"
}

test "other letters stay as they are" {
  expect written("Èze Søl Éa 4½", [("É", "E")]) == "ÈZE SØL EA 4½"
  expect written("Zoé", []) == "ZOÉ"
}

test "a replacement counts at its full length" {
  expect listing([("Ü", "UE"), ("Щ", "SCH")]).length("ÜЩ É1") == 8
}

test "a line for a letter whose capital is plain changes nothing" {
  expect written("Straße Iğdır ﬁ é", [("ß", "B"), ("ı", "Y"), ("ﬁ", "F")]) == "STRASSE IĞDIR FI É"
}

test "ß and its rare capital are one letter" {
  expect written("STRAẞE", [(each("ß", "ẞ"), "SS")]) == "STRASSE"
  expect listing([("ß", "SS"), ("ẞ", "SZ")]) fails InvalidLetter { .. }
}

test "a letter may have more marks than one character can hold" {
  expect written("ǰa ja", [("ǰ", "ZH")]) == "ZHA JA"
  expect written("ẹ\u{301} ẹ", [("ẹ", "E"), ("e\u{301}\u{323}", "EH")]) == "EH E"
  expect written("ẹ\u{301}", [("ẹ", "E"), ("é", "E")]) == "E"
}

const scraps: List<Text> = [
  "E",
  "J",
  "É",
  "Ẹ",
  "Ø",
  " ",
  "\u{301}",
  "\u{323}",
  "\u{30c}",
  "\u{1dc2}",
]

test "no listed letter is left, even once the marks are composed again" (picks: List<u8>) {
  letters = listing([("É", "E"), ("Ẹ", "EJ"), ("ǰ", "J")])
  plain = letters.plain(picks.map(pick => scraps[Int(pick) % scraps.size]).join(""))
  expect ["É", "Ẹ", "J\u{30c}"].all(letter => not unicode.nfc(plain).contains(letter))
  expect letters.plain(plain) == plain
}
