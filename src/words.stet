// Turns typed text into plain words, so that case, spacing and punctuation don't make one name
// look like two. The addresses and the word lists both go through here. It also says which words
// are numbers or letters, which takes no word list.
import unicode

pub type Words = List<Text>

const separators = ascii_set(".:()\"")
const openers = ascii_set("(\"'")
const closers = ascii_set(".:)\"")
const closers_after_quote = ascii_set(".:)\"'")  // Otherwise a ' may be a prime, as in 2'.
const digits = ascii_set("0123456789")
const range_marks = ascii_set("-/&")

// Returns the words of each line of an address. A comma or a semicolon ends a line too.
pub fn lines_of(text: Str) -> List<Words> {
  lines = unicode.split_where(text, c => ends_line(c))
  lines.map(line => words_of(line)).filter(words => not words.is_empty())
}

// Where each line starts, as the number of words from there to the end of the last line.
pub fn line_starts(lines: [Words]) -> List<Int> {
  var starts = List<Int>(), count = 0
  for line in reverse lines {
    count += line.size
    starts.push(count)
  }

  starts
}

fn ends_line(c: Char) -> Bool {
  c is ',' | ';' | '\n'..='\r' | '\u{85}' | '\u{2028}' | '\u{2029}'
}

pub fn words_of(text: Str) -> Words {
  plain = plain_capitals(text)
  var words = Words()
  for typed in plain.words() { add_without_punctuation(edit words, typed) }
  without_lone_dashes(words)
}

// Joins the words to be read again. APT.NO.4 is the words APT and NO.4, but with a space between
// them it would be three.
pub fn as_typed(name: [Text]) -> Text {
  var typed = ""
  for at, word in name {
    if at > 0 {
      typed.push(if word.has('.') and words_of(word).size > 1 { '.' } else { ' ' })
    }

    typed.add(word)
  }

  typed
}

pub fn has_digit(word: Str) -> Bool {
  if word.is_ascii() { return word.bytes.any(byte => byte.is_digit()) }
  word.chars.any(c => unicode.is_digit(c))
}

// A label, such as 12, 4B or C, tells one place from the next, so it's never changed or removed.
pub fn is_label(word: Str) -> Bool { has_digit(word) or is_letter(word) }

pub fn is_letter(word: Str) -> Bool {
  word.char_count() == 1 and word.chars.all(c => unicode.is_letter(c))
}

// True of 12 and 12B, but not of 12TH.
pub fn is_number(word: Str) -> Bool { word[0].is_digit() and not is_ordinal(word) }

// Whether the word may be part of a number of several words, as 14, ½, &, TO, B or A-B may.
pub fn is_number_part(word: Str) -> Bool {
  starts_with_letter = word.chars.first() is some(first) and unicode.is_letter(first)
  if not starts_with_letter { return not is_ordinal(word) }
  is_joiner(word) or word.split_in(range_marks).all(part => is_letter(part))
}

// A joiner makes one number of two, as in 12 & 14.
pub fn is_joiner(word: Str) -> Bool { word is "&" | "/" | "AND" | "TO" }

pub fn is_ordinal(word: Str) -> Bool {
  suffix = word.trim_start_chars(digits)
  suffix.size < word.size and suffix is "ST" | "ND" | "RD" | "TH"
}

// Orders the ways to write one name, with the longest last.
pub fn fullness(name: [Text]) -> (Int, [Text]) { (name.sum(word => word.char_count()), name) }

// Joins the parts that aren't empty.
pub fn spaced(first: Str, second: Str) -> Text {
  if first.is_empty() or second.is_empty() { first + second } else { "{first} {second}" }
}

fn plain_capitals(text: Str) -> Text {
  var plain = ""
  for c in text.chars {
    match c {
      '‘' | '’' | '`' | '´' | 'ʼ' | 'ʻ' => plain.push('\'')
      '“' | '”' | '„' | '«' | '»' => plain.push('"')
      '[' => plain.push('(')
      ']' => plain.push(')')
      '\u{2010}'..='\u{2015}' => plain.push('-')
      '#' => plain.add(" # ")
      ' '..='~' => plain.push_char(c)
      else => if c.is_space() {
        plain.push(' ')
      } else if not unicode.is_default_ignorable(c) {
        plain.push_char(if c.is_unsafe_to_print() { ' ' } else { c })
      }
    }
  }

  if plain.is_ascii() { plain.upper_ascii() } else { unicode.nfc(unicode.upper(plain)) }
}

fn add_without_punctuation(edit words: Words, typed: Str) {
  if has_digit(typed) { return add_number(edit words, typed) }

  bare = typed.replace("'", "")
  pieces = bare.split_in(separators).filter(piece => not piece.is_empty())
  for run in pieces.chunks_by(piece => is_letter(piece)) {
    if is_letter(run[0]) {
      words.push(run.join(""))  // P.O. is PO.
    } else {
      for piece in run { add_without_hyphens(edit words, piece) }
    }
  }
}

// Pen-y-Bryn is three words, but A-B or PH-A may be the number of a unit.
fn add_without_hyphens(edit words: Words, typed: Str) {
  parts = typed.split('-').filter(part => not part.is_empty())
  if parts.is_empty() {
    words.push("-")
  } else if parts[0].char_count() > 1 and parts[parts.size - 1].char_count() > 1 {
    for part in parts { words.push(part) }
  } else {
    words.push(typed)
  }
}

// Punctuation inside a number stays, since 1.2, 1-2 and 12 are three different flats.
fn add_number(edit words: Words, typed: Str) {
  number = without_outer_punctuation(typed)
  if number.cut('.') is (word, some(rest)) and word.char_count() > 1 and not has_digit(word) {
    add_without_punctuation(edit words, word)  // As in APT.4.
    words.push(without_outer_punctuation(rest))
  } else {
    words.push(number)
  }
}

// The last bracket of 12(A) isn't outside the number, so it stays.
fn without_outer_punctuation(typed: Str) -> Str {
  rest = typed.trim_start_chars(openers)
  bare = rest.trim_end_chars(if typed.starts_with("'") { closers_after_quote } else { closers })
  is_closed_next = bare.count("(") > bare.count(")") and rest.get(bare.size) == ')'
  if is_closed_next { rest[..bare.size + 1] } else { bare }
}

// A dash between two numbers joins them, as in 12 - 14. Any other is only decoration.
fn without_lone_dashes(words: [Text]) -> Words {
  var kept = Words()
  for at, word in words {
    if word == "-" { continue }
    if at >= 2 and words[at - 1] == "-" and has_digit(words[at - 2]) and has_digit(word) {
      kept[kept.size - 1].add("-{word}")
    } else {
      kept.push(word)
    }
  }

  kept
}
