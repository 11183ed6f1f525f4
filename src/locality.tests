import ./samples { example_rules }
import ./spellings

// Shows what's left, the town and the postal code.
fn ending(address: Str) -> Text {
  rules = rulebook.parse(example_rules)
  var lines = words.lines_of(address)
  code = take_postal_code(rules, edit lines)
  town = take_town(rules, edit lines)
  "{lines.flatten().join(" ")}|{town.join(" ")}|{code}"
}

test "a postal code is spaced as its pattern is" {
  expect ending("x, Ham, tw10 7ab") == "X|HAM|TW10 7AB"
  expect ending("x Ham TW107AB") == "X|HAM|TW10 7AB"
  expect ending("x, Ham 01234-5678") == "X|HAM|01234-5678"
  expect ending(each("x, Ham", "x, Ham 1234", "x, Ham 123456", "")) fails Problem {
    reason: :no_postal_code,
    ..,
  }
}

test "the longest town wins, but doesn't reach into the line before" {
  expect ending("1 High St West Ham 12345") == "1 HIGH ST|WEST HAM|12345"
  expect ending("1 High St West, Ham 12345") == "1 HIGH ST WEST|HAM|12345"
}

test "a town gets its official name" {
  expect ending("x, Ashford, Kent, 12345") == "X|ASHFORD|12345"
  expect ending("x, St. Albans 12345") == "X|SAINT ALBANS|12345"
  expect ending(each("x, Paris 12345", "12345")) fails Problem { reason: :unknown_town, .. }
}

test "a town is known by every abbreviation that the program may write for it" {
  rules = rulebook.parse(example_rules + "[towns]\nGreat North Saint Ham East\nHam South")
  for _, town in rules.towns {
    for candidate in spellings.candidates(rules, :town, town) {
      if candidate.cost.removed > 0 or not candidate.spelling.spares.is_empty() { continue }
      var lines = words.lines_of("x, {candidate.spelling.text}")
      expect take_town(rules, edit lines) == town and lines == [["X"]]
    }
  }
}

test "no postal code is needed if the rules have no pattern for one" {
  var lines = words.lines_of("x, Ham")
  rules = Rulebook { ..rulebook.parse(example_rules), postal_patterns: [] }
  expect take_postal_code(rules, edit lines) == "" and lines.size == 2
}
