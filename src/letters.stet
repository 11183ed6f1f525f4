// The letters that the equipment can't show, and what's written in their place.
import unicode
import ./words { Words }

// Each letter is in the form that it has in a word.
pub type Letters { pub readonly replacements: Map<Text, Text> = Map() }

pub data InvalidLetter { message: Text }

pub fn Letters.new() -> Letters { Letters {} }

pub fn Letters.add(edit self, typed_letter: Str, typed_replacement: Str) {
  letter = unicode.nfc(typed_letter)
  if not is_listable(letter) {
    fail InvalidLetter { message: "expected one letter other than A to Z, but found \"{letter}\"" }
  }

  if not (1 <= typed_replacement.size <= 3 and typed_replacement.bytes.all(b => b.is_letter())) {
    fail InvalidLetter {
      message: "expected one to three letters from A to Z, but found \"{typed_replacement}\"",
    }
  }

  replacement = typed_replacement.upper_ascii()
  first = @replacements.get_or_insert(capital(letter), replacement)
  if first != replacement {
    fail InvalidLetter { message: "{letter} is already written {first}" }
  }
}

// A letter may be several characters, since Unicode has no single one for Ẹ́ or J̌.
fn is_listable(letter: Str) -> Bool {
  chars = letter.char_list()
  [first, ..] = chars else return false
  not letter.is_ascii() and unicode.is_letter(first) and chars[1..].all(c => is_mark(c))
}

fn is_mark(c: Char) -> Bool {
  unicode.category(c) is :nonspacing_mark | :spacing_mark | :enclosing_mark
}

// A letter such as ı, whose capital is plain already, is left as it is. So it matches no word.
fn capital(letter: Str) -> Text {
  if letter == "ß" { return "ẞ" }
  upper = unicode.nfc(unicode.upper(letter))
  if is_listable(upper) { upper } else { letter }
}

// The text as the equipment is given it. It has to be in capitals already.
pub fn Letters.plain(self, text: Str) -> Text {
  if @replacements.is_empty() or text.is_ascii() { return text }

  composed = unicode.nfc(text)
  var plain = "", start = 0
  for (at, c) in unicode.char_indices(composed) {
    if is_mark(c) { continue }
    plain.add(@plain_letter(composed[start..at]))
    start = at
  }

  plain + @plain_letter(composed[start..])
}

pub fn Letters.plain_words(self, name: [Text]) -> Words { name.map(word => @plain(word)) }

// How much of a field the text takes.
pub fn Letters.length(self, text: Str) -> Int {
  if text.is_ascii() { text.size } else { @plain(text).char_count() }
}

// A listed letter's further marks go with it, or replacing the Ẹ of Ẹ́ would leave an É.
fn Letters.plain_letter(self, letter: Str) -> Str {
  if letter.is_ascii() { return letter }
  var found = letter
  for (at, c) in unicode.char_indices(letter) {
    if @replacements.get(letter[..at + c.utf8_size()]) is some(replacement) { found = replacement }
  }

  found
}
