import random
import ./drawing { pick }
import ./samples { fitted, roomy }

fn plain(text: Str) -> Text { words_of(text).join("|") }

test "case, spacing and punctuation are evened out" {
  expect plain("  St. John’s\u{a0}road. ") == "ST|JOHNS|ROAD"
  expect plain("St.John's (rear)") == "ST|JOHNS|REAR"
  expect plain("P.O. Box") == "PO|BOX"
  expect plain("Stoke-on-Trent") == "STOKE|ON|TRENT"
  expect plain("Ann - Lee") == "ANN|LEE"
  expect plain("Ro\u{200b}se\u{1b}Hill") == "ROSE|HILL"
  expect plain("Cafe\u{301}") == plain("CAFÉ")
}

test "a number keeps all that tells it from another" {
  expect plain("1.2 1-2 1/2 12(a) 007 A.1 A-B") == "1.2|1-2|1/2|12(A)|007|A.1|A-B"
  expect plain("(.5) -1 1:2 2' PH-A") == ".5|-1|1:2|2'|PH-A"
  expect plain("Flat ‘2’") == "FLAT|2"
  expect plain("12 – 14") == "12-14"
  expect plain("Apt.4 #5 6.") == "APT|4|#|5|6"
}

test "commas, semicolons and line breaks end a line" {
  expect lines_of("a b,, c;d\r\n.\ne").map(line => line.join(" ")) == ["A B", "C", "D", "E"]
}

// Each of these is a few words, in which a space may be typed as a hyphen and ' as any apostrophe.
const phrases =
  "ROAD|JOHN'S|O'HARA|MILL HILL|PEN Y BRYN|STOKE ON TRENT|P.O. BOX|12|4B|42ND|1.2|1-2|12(A)|A-B|C"

fn with_odd_punctuation(edit rng: random.Rng, phrase: Str) -> Text {
  typed = phrase
    .replace("'", pick(edit rng, "|'|’|`|´|ʼ"))
    .replace(". ", pick(edit rng, ". |."))
    .replace(" ", if phrase.has('.') { " " } else { pick(edit rng, " |-|–|\u{a0}") })
  pick(edit rng, "|||(|[|\"|“|«|(\"") + typed + pick(edit rng, "|||)|]|\"|”|»|.|:|.)|).")
}

test "however an address is punctuated, it has the same lines and words" (seed: u64) {
  var rng = random.new(seed), typed = "", expected = List<Text>()
  for _ in 0..4 {
    line = List.filled_by(3, _ => pick(edit rng, phrases))
    expected.push(line.join(" ").replace("'", "").replace("P.O.", "PO"))
    typed.add(line.map(phrase => with_odd_punctuation(edit rng, phrase)).join(" "))
    typed.add(pick(edit rng, ",|;|\n|\r\n|\u{b}|\u{c}|\u{85}|\u{2028}|\u{2029}| -,| --,"))
  }

  expect lines_of(typed).map(line => line.join(" ")) == expected
}

test "no word is empty or holds a space, and no digit is lost" (text: Text) {
  words = words_of(text)
  expect words.all(word => not word.is_empty() and not word.has(' '))
  joined = words.join("")
  expect joined.bytes.filter(byte => byte.is_digit()) == text.bytes.filter(byte => byte.is_digit())
}

test "punctuation doesn't give a street a second spelling" {
  (plain, typed) = each(
    ("Ann, 1 Pen y Bryn Road", "Ann, 1 Pen-y-Bryn Road"),
    ("Ann, 1 St John's Road", "Ann, 1 St John´s Road"),
    ("Ann, 1 St John's Road", "Ann, 1 St.-Johns Road:"),
    ("Ann, 1 High Street", "Ann, \"1 High St\""),
    ("P.O. Box 1", "P.O.Box 1"),
  )
  found = fitted(roomy, ["{plain}, Ham 11111", "{typed}, Ham 11111"])
  expect found[0] == found[1]
}

test "a bracket around a unit isn't part of its number" {
  expect fitted(roomy, ["12 High St (Flat 2), Ham 11111"]) == ["FLAT 2|12 HIGH ST|HAM 11111"]
}

test "a word processor's line break parts a recipient from a building" {
  expect fitted(roomy, ["Ann\u{b}Rose House\u{b}12 High St\u{b}Ham 11111"])
    == ["ANN|ROSE HOUSE|12 HIGH ST|HAM 11111"]
}
