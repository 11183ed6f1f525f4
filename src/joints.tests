import ./rulebook
import ./samples { example_rules }

fn spaced(text: Str) -> Text {
  var lines = words.lines_of(text)
  rules = rulebook.parse(example_rules)
  space_units(rules.lexicon, rules.postal_patterns, edit lines)
  lines.map(line => line.join(" ")).join(", ")
}

test "a unit word is parted from its number, which keeps all its own marks" {
  expect spaced("Apt4 Flat-2-3 Flat:B Flat-B Apt(4) Floor:-1")
    == "APT 4 FLAT 2-3 FLAT B FLAT B APT 4 FLOOR -1"
  expect spaced("Apt-No-4, 2nd-Floor, 1stFlr, High St(Apt4)")
    == "APT NO 4, 2ND FLOOR, 1ST FLR, HIGH ST APT 4"
}

test "any other word stays whole" {
  typed = "FLATB, FLATS2, SUNROOM4, BLOCK-C, 2ND-HAND, 12-14, RM1 1AA, RM11AA"
  expect spaced(typed) == typed
}

test "a part that ends in a recipient or building word stays as it is" {
  part = each("UNIT4 LTD", "FLAT-2 ROSE HOUSE", "ANN ROOM2 UNIT4 COMPANY")
  rest = each(", 12 HIGH ST", " 12 HIGH ST", " FLAT 3 12 HIGH ST", ", 12 HIGH ST, FLAT 3")
  expect spaced(part + rest) == part + rest
  expect spaced("UNIT4 2000 LTD, 12 HIGH ST, APT4") == "UNIT4 2000 LTD, 12 HIGH ST, APT 4"
}

test "the street's last word doesn't end the unit's part" {
  street = each("12 ROSE COURT", "12 MILL DR", "12 ROSE COURT, GROUND FLOOR")
  expect spaced("Apt4 {street}") == "APT 4 {street}"
}

test "only marks are dropped, whatever is joined" (picks: List<u8>) {
  bits = ["FLAT", "NO", "LTD", "B", "É", "2", "2ND", "４", "-", ":", "(", ")", " ", ","]
  typed = picks.first_items(12).map(pick => copy bits[Int(pick) % bits.size]).join("")
  expect spaced(typed).split_in(gaps).list().join("") == typed.split_in(gaps).list().join("")
}

const gaps = ascii_set("-:() ,")

test "a word of very many joints is read in one pass" {
  expect spaced("2nd-X-No".repeat(60) + "1") == "2ND-X NO ".repeat(60) + "1"
}
