// Turns typed text into plain words, so that case, spacing and punctuation don't make one name
// look like two. The addresses and the word lists both go through here.
import unicode

pub type Words = List<Text>

const line_breaks = ascii_set(",;\r\n")
const separators = ascii_set(".()\"")

// Returns the words of each line of an address. A comma or a semicolon ends a line too.
pub fn lines_of(text: Str) -> List<Words> {
  text.split_in(line_breaks).map(line => words_of(line)).filter(words => not words.is_empty())
}

pub fn words_of(text: Str) -> Words {
  plain = plain_capitals(text)
  var words = Words()
  for typed in plain.words() { add_without_punctuation(edit words, typed) }
  without_lone_dashes(words)
}

pub fn has_digit(word: Str) -> Bool {
  if word.is_ascii() { return word.bytes.any(byte => byte.is_digit()) }
  word.chars.any(c => unicode.is_digit(c))
}

// A label, such as 12, 4B or C, tells one place from the next, so it's never changed or removed.
pub fn is_label(word: Str) -> Bool { has_digit(word) or is_letter(word) }

pub fn is_letter(word: Str) -> Bool {
  word.char_count() == 1 and word.chars.all(c => unicode.is_letter(c))
}

// Joins the parts that aren't empty.
pub fn spaced(first: Str, second: Str) -> Text {
  if first.is_empty() or second.is_empty() { first + second } else { "{first} {second}" }
}

fn plain_capitals(text: Str) -> Text {
  var plain = ""
  for c in text.chars {
    match c {
      '‘' | '’' | '`' => plain.push('\'')
      '“' | '”' => plain.push('"')
      '\u{2010}'..='\u{2015}' => plain.push('-')
      '#' => plain.add(" # ")
      ' '..='~' => plain.push_char(c)
      else => if c.is_space() {
        plain.push(' ')
      } else if not unicode.is_default_ignorable(c) {
        plain.push_char(if c.is_unsafe_to_print() { ' ' } else { c })
      }
    }
  }

  if plain.is_ascii() { plain.upper_ascii() } else { unicode.nfc(unicode.upper(plain)) }
}

fn add_without_punctuation(edit words: Words, typed: Str) {
  if has_digit(typed) { return add_number(edit words, typed) }

  bare = typed.replace("'", "")
  pieces = bare.split_in(separators).filter(piece => not piece.is_empty())
  if pieces.size > 1 and pieces.all(piece => is_letter(piece)) {
    return words.push(pieces.join(""))  // P.O. is PO.
  }

  for piece in pieces {
    // Stoke-on-Trent is three words, but A-B may be the number of a unit.
    halves = piece.split('-').list()
    if halves.all(half => half.char_count() > 1) {
      for half in halves { words.push(half) }
    } else {
      words.push(piece)
    }
  }
}

// Punctuation inside a number stays, since 1.2, 1-2 and 12 are three different flats.
fn add_number(edit words: Words, typed: Str) {
  number = typed.trim_end_chars(".")
  if number.cut('.') is (word, some(rest)) and word.char_count() > 1 and not has_digit(word) {
    add_without_punctuation(edit words, word)  // As in APT.4.
    words.push(rest)
  } else {
    words.push(number)
  }
}

// A dash between two numbers joins them, as in 12 - 14. Any other is only decoration.
fn without_lone_dashes(words: [Text]) -> Words {
  var kept = Words()
  for at, word in words {
    if word == "-" { continue }
    if at >= 2 and words[at - 1] == "-" and has_digit(words[at - 2]) and has_digit(word) {
      kept[kept.size - 1].add("-{word}")
    } else {
      kept.push(word)
    }
  }

  kept
}
