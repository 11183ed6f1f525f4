// Reads a unit word that's joined to its number, as in APT4 or FLAT-B, as if a space came between.
import unicode
import ./lexicon { Lexicon }
import ./pieces { cut_at_units }
import ./postal
import ./roles { is_recipient_or_building_word }
import ./words { Words, has_digit, is_label, is_number, is_ordinal, words_of }

// `lines` are those that stand before the town.
pub fn space_units(lexicon: Lexicon, postal_patterns: [Words], edit lines: [Words]) {
  if lines.all(line => line.all(word => cut_at_joints(lexicon, word) is none)) { return }

  var is_before_street = false
  for at in reverse 0..lines.size {
    lines[at] = cut_at_units(lexicon, lines[at..=at]).flat_map(piece => {
      spaced_piece(lexicon, postal_patterns, piece.words, may_have_street: not is_before_street)
    })

    if cut_at_units(lexicon, lines[at..=at]).any(piece => not piece.is_unit) {
      is_before_street = true
    }
  }
}

// A part that ends in a recipient or building word stays as it is, as UNIT4 LTD does. A unit or the
// house number ends a part, so in APT4 12 ROSE COURT the APT4 is one.
fn spaced_piece(
  lexicon: Lexicon,
  postal_patterns: [Words],
  piece: [Text],
  may_have_street: Bool,
) -> Words {
  var backward = List<Words>(), ends_part = true, stays = false
  for at, word in reverse piece {
    if ends_part { stays = is_recipient_or_building_word(lexicon, word) }
    cut: Words = if stays or postal.starts_with_code(postal_patterns, piece[at..]) {
      [word]
    } else {
      spaced_unit(lexicon, [word])
    }

    ends_part = cut.size > 1 or (may_have_street and is_number(word))
    backward.push(cut)
  }

  backward.reversed().flatten()
}

pub fn spaced_unit(lexicon: Lexicon, unit: [Text]) -> Words {
  unit.flat_map(word => cut_at_joints(lexicon, word) else [word])
}

const marks = ascii_set("-:()")

// Returns none if the word has no joint. A joint loses only one mark, so FLOOR:-1 isn't FLOOR 1.
fn cut_at_joints(lexicon: Lexicon, word: Str) -> Words? {
  if not has_digit(word) and word.find_in(marks) is none { return none }

  // The word is retyped as far as `done`. A unit word may begin at `start`.
  var retyped = "", done = 0, start = 0
  for (at, c) in unicode.char_indices("{word} ") {
    is_mark = at < word.size and marks.has(word[at])
    next = if is_mark { at + 1 } else { at }
    if (is_mark or unicode.is_digit(c) or at == word.size)
        and lexicon.marks(:unit, word[start..at]) {
      before = word[done..start].trim_end_chars(marks)

      // The number comes first in 2ND-FLOOR.
      if is_label(word[next..]) or is_ordinal(before) {
        retyped.add("{before} {word[start..at]} ")
        done = next
        start = next
      }
    }

    if is_mark or is_ordinal(word[done..at]) { start = next }
  }

  if done == 0 { none } else { words_of(retyped + word[done..]) }
}
