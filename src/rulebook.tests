import ./samples { whole_example }

const lengths = "[fields]\nrecipient=1\nbuilding=2\nunit=3\nstreet=4\ntown=5\n"

// The line numbers in `extra` start at 9.
fn with_lines(extra: Str) -> Rulebook { parse("{lengths}[towns]\nHam\n{extra}") }

fn complaint(extra: Str) -> Text {
  _ = with_lines(extra) catch e { return "{e.line else 0}: {e.message}" }
  "accepted"
}

test "the lengths are read, and there are no spare fields unless they're given" {
  plain = Layout { recipient: 1, building: 2, unit: 3, street: 4, town: 5 }
  expect with_lines("").layout == plain
  expect with_lines("[Fields]\nSpare = 9 // one").layout
    == Layout { ..plain, spare: 9, spare_count: 1 }
  expect with_lines("[fields]\nspare = 9\nspare count = 3").layout.spare_count == 3
}

test "a list applies to the fields that its heading names, or else to all" {
  lexicon =
    with_lines("[abbreviations in street, town]\nRoad = Rd.\n[optional words]\nThe,").lexicon
  expect Field.all.filter(field => lexicon.knows(field, "RD")) == [:street, :town]
  expect Field.all.all(field => lexicon.knows(field, "THE"))
}

test "a town is found by any of its names, even if its abbreviations come later" {
  towns = with_lines("St Ives = St Ives, Cornwall\nHam\n[abbreviations]\nSaint = St").towns
  expect towns.get(["SAINT", "IVES", "CORNWALL"]) == ["ST", "IVES"]
  expect towns.size == 3
}

test "a mistake is reported with its line" {
  expect complaint("[streets]") == "9: there's no section called [streets]"
  expect complaint("[abbreviations in city]") == "9: there's no field called \"city\""
  expect complaint("[fields]\ntown = 9") == "10: town is given twice"
  expect complaint("[fields]\nspare = 0") == "10: spare has to be at least 1"
  expect complaint("[fields]\nspare = x") == "10: spare needs a whole number"
  expect complaint("[fields]\nspare count = 256") == "10: spare count has to be from 0 to 255"
  expect complaint("[fields]\nspare count = 2") == "0: [fields] doesn't give spare"
  expect complaint("[abbreviations]\nRd = Road") == "10: ROAD isn't shorter than RD"
  expect complaint("[abbreviations]\nPost Box = PB")
    == "10: expected one word, but found \"Post Box\""
  expect complaint("[abbreviations]\nStreet = Str\nStr = St")
    .starts_with("11: an abbreviation can't")
  expect complaint("[abbreviations]\nStr = St\nStreet = Str")
    .starts_with("11: an abbreviation can't")
  expect complaint("[abbreviations]\n100 = C").starts_with("10: 100 is a number or a letter")
  expect complaint("[optional words]\nA").starts_with("10: A is a number or a letter")
  expect complaint("West Ham = Ham") == "9: HAM is already a name of HAM"
  expect complaint("Rye =") == "9: a name is missing"
  expect parse("Ham") fails InvalidRules { line: 1, .. }
  expect parse(lengths) fails InvalidRules { line: none, message: "[towns] lists no town" }
}

test "a letter may be listed again, but only with the same replacement" {
  expect with_lines("[Letters]\nü=ue // one\nÜ\u{a0}= UE\n[letters]\nß = SS\nØ = O").letters
      .plain("ÜØÉ")
    == "UEOÉ"
  expect complaint("[letters]\nÜ = UE\nÉ = E\n{each("ü", "u\u{308}")} = U")
    == "12: ü is already written UE"
}

test "any other line among the letters is refused" {
  expect complaint("[letters]\nÉ") == "10: expected a line such as É = E"

  letter = each("", "W", "w", "ÉÈ", "É, È", "É.", "ÉE", "4", "٤", "€", "\u{301}")
  expect complaint("[letters]\n{letter} = E")
    == "10: expected one letter other than A to Z, but found \"{letter}\""

  replacement = each("", "EEEE", "È", "ß", "E.", "E E", "E,A", "3", "E=A")
  expect complaint("[letters]\nÉ = {replacement}")
    == "10: expected one to three letters from A to Z, but found \"{replacement}\""
}

test "damaged rules are read or refused, and never crash" (position: u16, byte: u8) {
  var text = copy whole_example.bytes
  text[Int(position) % text.size] = byte
  _ = parse(text.utf8_lossy()) catch _ { return }
}

test "the example is valid" { expect parse(whole_example).towns.size == 8 }

test "the example lists every capital of Latin-1" {
  letters = parse(whole_example).letters
  for code in 0xc0..=0xde {
    c = Char(u8(code))
    expect c == '×' or letters.plain("{c}").is_ascii()
  }

  expect letters.plain("É Ø Ü") == "E O UE"
}
