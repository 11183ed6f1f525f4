import random
import ./samples { example_rules, fitted, roomy }
import ./spellings

// Shows what's left, the town and the postal code.
fn ending(address: Str, more_towns: Str = "") -> Text {
  rules = rulebook.parse("{example_rules}[towns]\n{more_towns}")
  var lines = words.lines_of(address)
  code = take_postal_code(rules, edit lines)
  town = take_town(rules, edit lines)
  "{lines.flatten().join(" ")}|{town.join(" ")}|{code}"
}

test "a postal code is spaced as its pattern is" {
  expect ending("x, Ham, tw10 7ab") == "X|HAM|TW10 7AB"
  expect ending("x Ham TW107AB") == "X|HAM|TW10 7AB"
  expect ending("x, Ham 01234-5678") == "X|HAM|01234-5678"
  expect ending(each("x, Ham", "x, Ham 1234", "x, Ham 123456", "")) fails Problem {
    reason: :no_postal_code,
    ..,
  }
}

test "the longest town wins, but West, Ham is only West Ham with a comma before it" {
  expect ending("1 High St West Ham 12345") == "1 HIGH ST|WEST HAM|12345"
  expect ending("1 High St West, Ham 12345") == "1 HIGH ST WEST|HAM|12345"
  expect ending("1 High St, West, Ham 12345") == "1 HIGH ST|WEST HAM|12345"
}

test "a town before the comma of another has to be listed with it, or start a line" {
  expect ending("1 Broadway Albany, New York 12345", "Albany New York\nNew York")
    == "1 BROADWAY ALBANY|NEW YORK|12345"
  expect ending("1 Broadway St Paul, New York 12345", "Paul = Saint Paul, New York\nNew York")
    == "1 BROADWAY|PAUL|12345"
  expect ending("1 Broadway, Albany, New York 12345", "Albany New York\nNew York")
    == "1 BROADWAY|ALBANY NEW YORK|12345"
}

test "a town gets its official name" {
  expect ending("x, Ashford, Kent, 12345") == "X|ASHFORD|12345"
  expect ending("x, St. Albans 12345") == "X|SAINT ALBANS|12345"
  expect ending(each("x, Paris 12345", "12345")) fails Problem { reason: :unknown_town, .. }
}

test "a town is known by every abbreviation that the program may write for it" {
  rules = rulebook.parse(example_rules + "[towns]\nGreat North Saint Ham East\nHam South")
  for _, town in rules.towns {
    for candidate in spellings.candidates(rules, :town, town) {
      if candidate.cost.removed > 0 or not candidate.spelling.spares.is_empty() { continue }
      var lines = words.lines_of("x, {candidate.spelling.text}")
      expect take_town(rules, edit lines) == town and lines == [["X"]]
    }
  }
}

test "no postal code is needed if the rules have no pattern for one" {
  var lines = words.lines_of("x, Ham")
  rules = Rulebook { ..rulebook.parse(example_rules), postal_patterns: [] }
  expect take_postal_code(rules, edit lines) == "" and lines.size == 2
}

const nested_towns: List<Text> = [
  "YORK",
  "NEW YORK",
  "ALBANY, NEW YORK",
  "WEST ALBANY, NEW YORK",
  "OLD YORK, KENT",
  "YORK, KENT",
  "TROY NY",
]

test "an address is in the town that it names, with or without a comma before it" (seed: u64) {
  var rng = random.new(seed)
  listed = nested_towns.filter(_ => rng.below(3) > 0)
  for town in listed {
    // One that's listed without a comma may be typed with one.
    typed = town.replace(" NY", ", NY").replace(",", [",", ";", "\n"][rng.below(3)])
    before = ["1 MAIN ST", "1 MAIN ST,", "1 MAIN ST WEST,", "1 MAIN ST NEW,"][rng.below(4)]
    expect ending("{before} {typed} 12345", listed.join("\n"))
      == "{before}|{town}|12345".replace(",", "")
  }
}

test "a letter before a town is in the same doubt if that town has a comma" {
  rules = rulebook.parse(example_rules + "[towns]\nWest Springfield IL")
  comma = each("", ",")
  expect check_letter_before_town(
    rules,
    words.lines_of("1 Main St W Springfield{comma} IL"),
  ) fails Problem { reason: :unclear, .. }
  check_letter_before_town(rules, words.lines_of("1 Main St W, Springfield{comma} IL"))
  check_letter_before_town(rules, words.lines_of("1 Main St, W Springfield{comma} IL"))
}

test "a town is known by its approved abbreviation, even if that's one letter" {
  expect fitted(roomy, ["1 High St, W. Ham 11111"]) == ["1 HIGH ST|WEST HAM 11111"]
  expect fitted(roomy, ["1 High St W Ham 11111"])
    == ["unclear: W may belong to the street or to the town"]
}
