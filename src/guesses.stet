// Works out what an address that can't be split may stand for. It will be back once it's mended,
// and meanwhile its mail mustn't go to a neighbor that was shortened into its name. A guess is
// never written out, so a wrong one can only keep a name longer or queue it.
import ./address { Address }
import ./joints
import ./lexicon { Lexicon }
import ./locality
import ./pieces { space_after_stops }
import ./rulebook { Rulebook }
import ./splitting
import ./words { Words, is_letter, is_number, is_number_part }

// In words. Without a limit, the guesses for one long line would take cubic space.
const longest_guessed_street = 8

// Returns none at all if the address names no listed town, since it then has no neighbors.
pub fn of(rules: Rulebook, text: Str) -> List<Address> {
  // An address of more than 500 characters isn't read here either, so it keeps no names.
  claim if text.char_count() > 500 { result.is_empty() and words.lines_of never called }

  if splitting.is_too_long(text) { return [] }

  var lines = words.lines_of(text)
  town = locality.take_town_and_rest(rules, edit lines) else return []
  joints.space_units(rules, edit lines)
  whole = splitting.split_lines(rules.lexicon, lines, town, postal_code: "") catch _ {
    var guessed = List<Address>(), after_number = false, starts_part = true
    for typed in lines {
      line = space_after_stops(rules.lexicon, typed)
      for street in take possible_streets(rules.lexicon, line, after_number) {
        is_initial_in_doubt =
          is_letter(street[0]) and not (starts_part and line.starts_with(street))
        guessed.push(Address { street, town, postal_code: "", is_initial_in_doubt })
      }

      after_number = line.last() is some(word) and is_number_part(word)
      starts_part = not (line is [only] and is_number(only))
    }

    return guessed
  }

  [whole]
}

// Any run of words may be the street, if it follows a number or has a street word. But one that
// follows an optional word is left out, or OLD MILL ROAD would keep MILL ROAD from itself.
// `after_number` says whether the line before this one ends in a number.
fn possible_streets(lexicon: Lexicon, line: [Text], after_number: Bool) -> List<Words> {
  var streets = List<Words>()
  for start, first in line {
    // A number only begins a street's name just before the street word, as in 42 STREET.
    is_before_marker = line.get(start + 1) is some(next) and lexicon.marks(:street, next)
    if (is_number(first) and not is_before_marker)
        or (start > 0 and lexicon.is_optional(:street, line[start - 1])) {
      continue
    }

    follows_number = if start > 0 { is_number_part(line[start - 1]) } else { after_number }
    for end in start + 1..=min(start + longest_guessed_street, line.size) {
      run = line[start..end]
      if follows_number or run.any(word => lexicon.marks(:street, word)) {
        streets.push(run.list())
      }
    }
  }

  streets
}
