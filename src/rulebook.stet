// Reads the rules file, which has the lengths of the fields and the word lists. README.md describes
// its format.
import unicode
import ./hand { HandSpellings }
import ./layout { Field, Layout, Length }
import ./letters { InvalidLetter, Letters }
import ./lexicon { Lexicon }
import ./words { Words, has_digit, is_label, words_of }

pub data Rulebook {
  layout: Layout,
  lexicon: Lexicon,
  letters: Letters,
  plain_lexicon: Lexicon,  // For reading a row, where `lexicon` is for reading an address.
  postal_patterns: List<Words>,
  towns: Map<Words, Words>,  // From the reading of each of a town's names to its official name.
  plain_towns: Map<Words, List<Words>>,  // The same, once the readings' letters are replaced.
  town_commas: Set<(Words, Int)>,  // A name's reading, and how many words follow a comma in it.
  longest_town: Int,  // In words.
  hand_spellings: HandSpellings = HandSpellings.new(),  // These come from a file of their own.
}

// `line` is none if the fault is in the file as a whole.
pub data InvalidRules { line: Int?, message: Text }

type Section =
  | fields
  | postal_codes
  | towns
  | numbered_streets
  | letters
  | markers(Field)
  | abbreviations(List<Field>)
  | optional_words(List<Field>)

type Parser {
  line: Int = 0,
  lexicon: Lexicon,
  letters: Letters = Letters.new(),
  settings: Map<Text, Int> = Map(),
  postal_patterns: List<Words> = [],
  town_lines: List<(Int, List<Words>)> = [],  // These can't be read until the abbreviations are.
  town_commas: List<(Words, Int)> = [],       // Nor can these.
}

pub fn parse(text: Str) -> Rulebook {
  var parser = Parser { lexicon: Lexicon.new() }, section: Section? = none
  for index, typed in text.trim_prefix("\u{feff}").lines() {
    parser.line = index + 1
    line = typed.cut_text("//").0.trim()
    if line.is_empty() { continue }
    if line.strip_prefix("[") is some(rest) and rest.strip_suffix("]") is some(heading) {
      section = parser.section(heading.trim().lower_ascii())
    } else {
      parser.add(section else fail parser.error("expected a heading, such as [fields]"), line)
    }
  }

  layout = parser.layout()
  towns = parser.towns()
  Rulebook {
    layout,
    longest_town: towns.map((name, _) => name.size).max() else panic("there's at least one town"),
    plain_towns: plain_towns(parser.letters, towns),
    towns,
    town_commas: Set.of(
      parser.town_commas.map(((name, count)) => (parser.lexicon.reading(:town, name), count))
    ),
    plain_lexicon: parser.lexicon.plain(parser.letters),
    lexicon: parser.lexicon,
    letters: parser.letters,
    postal_patterns: parser.postal_patterns,
  }
}

fn plain_towns(letters: Letters, towns: Map<Words, Words>) -> Map<Words, List<Words>> {
  var plain = Map<Words, List<Words>>()
  for name, town in towns {
    plain.get_or_insert(letters.plain_words(name), []).push(town)
  }

  plain
}

fn Parser.error(self, message: Str) -> InvalidRules { InvalidRules { line: @line, message } }

fn Parser.section(self, heading: Str) -> Section {
  match heading.cut_text(" in ") {
    ("fields", none) => :fields
    ("postal codes", none) => :postal_codes
    ("towns", none) => :towns
    ("numbered streets", none) => :numbered_streets
    ("letters", none) => :letters
    ("recipient words", none) => :markers(:recipient)
    ("building words", none) => :markers(:building)
    ("unit words", none) => :markers(:unit)
    ("street words", none) => :markers(:street)
    ("abbreviations", scope) => :abbreviations(@fields_in(scope))
    ("optional words", scope) => :optional_words(@fields_in(scope))
    else => fail @error("there's no section called [{heading}]")
  }
}

fn Parser.fields_in(self, scope: Str?) -> List<Field> {
  names = scope else return Field.all.list()
  names.split(',').map(name => {
    Field.from_name(name.trim()) else fail @error("there's no field called \"{name.trim()}\"")
  })
}

fn Parser.add(edit self, section: Section, line: Str) {
  match section {
    :fields => @add_setting(line)
    :postal_codes => @postal_patterns.push(@name(line))
    :towns => @add_town(line)
    :numbered_streets => @lexicon.numbered_street_words.extend(@word_list(line))
    :letters => @add_letter(line)
    :markers(field) => for word in @word_list(line) { @lexicon.add_marker(field, word) }
    :abbreviations(fields) => @add_abbreviations(fields, line)
    :optional_words(fields) => for word in @word_list(line) {
      @check_changeable(word)
      for field in fields { @lexicon.add_optional(field, word) }
    }
  }
}

fn Parser.add_setting(edit self, line: Str) {
  (typed, some(digits)) = line.cut('=') else fail @error("expected a line such as street = 24")
  name = typed.trim().lower_ascii()
  number = digits.trim().to_int() else fail @error("{name} needs a whole number")
  if name == "spare count" {
    if u8.of(number) is none { fail @error("spare count has to be from 0 to 255") }
  } else if name == "spare" or Field.from_name(name) is not none {
    if number < 1 { fail @error("{name} has to be at least 1") }
  } else {
    fail @error("there's no field called \"{name}\"")
  }

  if @settings.put(name, number) is not none { fail @error("{name} is given twice") }
}

fn Parser.add_town(edit self, line: Str) {
  var names = List<Words>()
  for typed in line.split('=') {
    name = @name(typed)
    for count in words.line_starts(words.lines_of(typed)) {
      if count < name.size { @town_commas.push((name, count)) }
    }

    names.push(name)
  }

  @town_lines.push((@line, names))
}

fn Parser.add_letter(edit self, line: Str) {
  (letter, some(replacement)) = line.cut('=') else fail @error("expected a line such as É = E")
  @letters.add(unicode.trim(letter), unicode.trim(replacement)) catch InvalidLetter(e) {
    fail @error(e.message)
  }
}

fn Parser.add_abbreviations(edit self, fields: [Field], line: Str) {
  (typed, some(short_forms)) = line.cut('=') else fail @error("expected a line such as Road = Rd")
  word = @word(typed)
  @check_changeable(word)
  for short in @word_list(short_forms) {
    if short.char_count() >= word.char_count() { fail @error("{short} isn't shorter than {word}") }
    for field in fields {
      // In a chain, such as Street = Str and Str = St, ST and STREET wouldn't read as one word.
      if @lexicon.is_abbreviation(field, word) or @lexicon.has_abbreviation(field, short) {
        fail @error("an abbreviation can't have its own: list them all after the full word")
      }

      @lexicon.add_abbreviation(field, word, short)
    }
  }
}

fn Parser.check_changeable(self, word: Str) {
  if is_label(word) {
    fail @error("{word} is a number or a letter, and those are never shortened")
  }
}

fn Parser.name(self, text: Str) -> Words {
  name = words.lines_of(text).flatten()
  if name.is_empty() { fail @error("a name is missing") }
  name
}

fn Parser.word(self, text: Str) -> Text {
  [word] = words_of(text) else fail @error("expected one word, but found \"{text.trim()}\"")
  word
}

fn Parser.word_list(self, text: Str) -> Words {
  text.trim_suffix(",").split(',').map(item => @word(item))
}

fn Parser.layout(self) -> Layout {
  spare_count = @settings.get("spare count") else if @settings.has("spare") { 1 } else { 0 }
  Layout {
    recipient: @length("recipient"),
    building: @length("building"),
    unit: @length("unit"),
    street: @length("street"),
    town: @length("town"),
    spare: if spare_count > 0 { @length("spare") } else { 1 },
    spare_count: u8(spare_count),
  }
}

fn Parser.length(self, name: Str) -> Length {
  @settings.get(name) else fail InvalidRules { line: none, message: "[fields] doesn't give {name}" }
}

fn Parser.towns(self) -> Map<Words, Words> {
  if @town_lines.is_empty() {
    fail InvalidRules { line: none, message: "[towns] lists no town" }
  }

  var towns = Map<Words, Words>()
  for (line, names) in @town_lines {
    for name in names {
      if towns.put(@lexicon.reading(:town, name), names[0]) is some(other) and other != names[0] {
        message = "{name.join(" ")} is already a name of {other.join(" ")}"
        fail InvalidRules { line, message }
      }
    }
  }

  towns
}
