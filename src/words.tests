fn plain(text: Str) -> Text { words_of(text).join("|") }

test "case, spacing and punctuation are evened out" {
  expect plain("  St. John’s\u{a0}road. ") == "ST|JOHNS|ROAD"
  expect plain("St.John's (rear)") == "ST|JOHNS|REAR"
  expect plain("P.O. Box") == "PO|BOX"
  expect plain("Stoke-on-Trent") == "STOKE|ON|TRENT"
  expect plain("Ann - Lee") == "ANN|LEE"
  expect plain("Ro\u{200b}se\u{1b}Hill") == "ROSE|HILL"
  expect plain("Cafe\u{301}") == plain("CAFÉ")
}

test "a number keeps all that tells it from another" {
  expect plain("1.2 1-2 1/2 12(a) 007 A.1 A-B") == "1.2|1-2|1/2|12(A)|007|A.1|A-B"
  expect plain("12 – 14") == "12-14"
  expect plain("Apt.4 #5 6.") == "APT|4|#|5|6"
}

test "commas, semicolons and line breaks end a line" {
  expect lines_of("a b,, c;d\r\n.\ne").map(line => line.join(" ")) == ["A B", "C", "D", "E"]
}

test "no word is empty or holds a space, and no digit is lost" (text: Text) {
  words = words_of(text)
  expect words.all(word => not word.is_empty() and not word.has(' '))
  joined = words.join("")
  expect joined.bytes.filter(byte => byte.is_digit()) == text.bytes.filter(byte => byte.is_digit())
}
