// Works out what an address that can't be split may stand for. It will be back once it's mended,
// and meanwhile its mail mustn't go to a neighbor that was shortened into its name. A guess is
// never written out, so a wrong one can only keep a name longer or queue it.
import ./address { Address }
import ./joints
import ./lexicon { Lexicon }
import ./locality
import ./pieces { space_after_stops }
import ./rulebook { Rulebook }
import ./splitting
import ./words { Words, is_letter, is_number, is_number_part }

// The J of "Flat J F Kennedy Road" is an initial in doubt, since it may belong to what's before it.
pub data Guess { address: Address, is_initial_in_doubt: Bool = false }

// In words. Without a limit, the guesses for one long line would take cubic space.
const longest_guessed_street = 8

// Returns none at all if the address names no listed town, since it then has no neighbors.
pub fn of(rules: Rulebook, text: Str) -> List<Guess> {
  // An address of more than 500 characters isn't read here either, so it keeps no names.
  claim if text.char_count() > 500 { result.is_empty() and words.lines_of never called }

  if splitting.is_too_long(text) { return [] }

  var lines = words.lines_of(text)
  town = locality.take_town_and_rest(rules, edit lines) else return []
  joints.space_units(rules.lexicon, rules.postal_patterns, edit lines)
  whole = splitting.split_lines(rules.lexicon, lines, town, postal_code: "") catch _ {
    return street_guesses(rules.lexicon, lines, town)
  }

  [Guess { address: whole }]
}

// If the lines can't be split even without their ending, only the street is guessed.
fn street_guesses(lexicon: Lexicon, typed_lines: [Words], town: Words) -> List<Guess> {
  lines = typed_lines.map(line => space_after_stops(lexicon, line))
  var guessed = List<Guess>()
  for at, line in lines {
    line_before = lines.get(at - 1) else []
    for street in take possible_streets(lexicon, line_before, line) {
      is_initial_in_doubt = is_letter(street[0]) and not starts_part(line_before, line, street)
      guessed.push(Guess {
        address: Address { street, town, postal_code: "" },
        is_initial_in_doubt,
      })
    }
  }

  guessed
}

// The comma of "12, A Mill Road" doesn't start a part, so the A may still be the number's.
fn starts_part(line_before: [Text], line: [Text], street: [Text]) -> Bool {
  line.starts_with(street) and not (line_before is [only] and is_number(only))
}

// Any run of words may be the street, if it follows a number or has a street word. But one that
// follows an optional word is left out, or OLD MILL ROAD would keep MILL ROAD from itself.
fn possible_streets(lexicon: Lexicon, line_before: [Text], line: [Text]) -> List<Words> {
  var streets = List<Words>()
  for start, first in line {
    // A number only begins a street's name just before the street word, as in 42 STREET.
    is_before_marker = line.get(start + 1) is some(next) and lexicon.marks(:street, next)
    if (is_number(first) and not is_before_marker)
        or (start > 0 and lexicon.is_optional(:street, line[start - 1])) {
      continue
    }

    word_before = line.get(start - 1) else line_before.last()
    follows_number = word_before is some(word) and is_number_part(word)
    for end in start + 1..=min(start + longest_guessed_street, line.size) {
      run = line[start..end]
      if follows_number or run.any(word => lexicon.marks(:street, word)) {
        streets.push(run.list())
      }
    }
  }

  streets
}
