// Takes the postal code and the town off the end of an address.
import ./postal
import ./problem { Problem, unclear }
import ./rulebook { Rulebook }
import ./words { Words, is_letter, line_starts }

// Returns the code, spaced as its pattern is. It's empty if the rules have no patterns.
pub fn take_postal_code(rules: Rulebook, edit lines: List<Words>) -> Text {
  if rules.postal_patterns.is_empty() { return "" }

  line = lines.last() else []
  for pattern in rules.postal_patterns {
    for count in [pattern.size, 1] {
      code = postal.as_code(line.last_items(count).join(""), pattern) else continue
      remove_last_words(edit lines, min(count, line.size))
      return code
    }
  }

  fail Problem { reason: :no_postal_code, detail: "the address doesn't end in a postal code" }
}

// Without a comma, the W of "High St W Ham" is as likely to be the street's as the town's.
pub fn check_letter_before_town(rules: Rulebook, lines: [Words]) {
  all_words = lines.flatten()
  for count in reverse 2..=min(rules.longest_town, all_words.size) {
    first = all_words[all_words.size - count]
    if is_letter(first)
        and not line_starts(lines).has(count)
        and town_at_end(rules, lines, all_words.last_items(count)) is not none
        and town_at_end(rules, lines, all_words.last_items(count - 1)) is not none {
      fail unclear("{first} may belong to the street or to the town")
    }
  }
}

fn is_town(rules: Rulebook, name: [Text]) -> Bool {
  rules.towns.has(rules.lexicon.reading(:town, name))
}

// Returns the official name of the longest listed town that the address ends with.
pub fn take_town(rules: Rulebook, edit lines: List<Words>) -> Words {
  all_words = lines.flatten()
  for count in reverse 1..=min(rules.longest_town, all_words.size) {
    town = town_at_end(rules, lines, all_words.last_items(count)) else continue
    remove_last_words(edit lines, count)
    return town
  }

  ending = (lines.last() else []).join(" ")
  fail Problem { reason: :unknown_town, detail: "\"{ending}\" doesn't end in a listed town" }
}

// Takes the last listed town and whatever follows it, such as a mistyped postal code.
pub fn take_town_and_rest(rules: Rulebook, edit lines: List<Words>) -> Words? {
  all_words = lines.flatten()
  for end in reverse 1..=all_words.size {
    for start in max(end - rules.longest_town, 0)..end {
      if is_town(rules, all_words[start..end]) {
        remove_last_words(edit lines, all_words.size - end)
        return take_town(rules, edit lines) catch _ { none }
      }
    }
  }

  none
}

// The town that `name`, the last words of the lines, stands for. One that starts inside a line
// can't cross a comma that another town follows, unless it's listed with that comma. Otherwise
// "High Street West, Ham" would be in West Ham.
fn town_at_end(rules: Rulebook, lines: [Words], name: [Text]) -> Words? {
  reading = rules.lexicon.reading(:town, name)
  town = try rules.towns.get(reading)
  starts = line_starts(lines)
  if starts.has(name.size) { return town }

  for count in starts.filter(start => start < name.size) {
    if is_town(rules, name.last_items(count)) and not rules.town_commas.has((reading, count)) {
      return none
    }
  }

  town
}

fn remove_last_words(edit lines: List<Words>, count: Int) {
  for _ in 0..count {
    _ = lines[lines.size - 1].pop()
    if lines[lines.size - 1].is_empty() { _ = lines.pop() }
  }
}
