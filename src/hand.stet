// The spellings that a person has chosen, each for one name in one town.
import ./address { Address }
import ./layout { Field }
import ./lexicon { Lexicon }
import ./local_name { LocalName }
import ./words { Words, has_digit, is_letter }

// `cells` has the name and the spelling as the worksheet is to show them.
pub data HandSpelling { name: LocalName, spelling: Words, cells: (Text, Text) }

// Each is under the reading of its name.
pub type HandSpellings { pub readonly by_name: Map<LocalName, HandSpelling> = Map() }

pub data InvalidSpelling { message: Text }

pub fn HandSpellings.new() -> HandSpellings { HandSpellings {} }

// The hand spelling that covers one of the address's names.
pub fn HandSpellings.find(self, lexicon: Lexicon, address: Address, field: Field) -> Words? {
  if @by_name.is_empty() { return none }
  @by_name.get(address.local_name(field).reading(lexicon))?.spelling
}

pub fn HandSpellings.add(edit self, lexicon: Lexicon, given: HandSpelling) {
  HandSpelling { name, spelling, .. } = given
  if lost_word(lexicon, name, spelling) is some(word) {
    fail InvalidSpelling { message: "the spelling drops, changes or moves {word}" }
  }

  if name.field == :street and not has_acceptable_start(lexicon, name.words, spelling) {
    fail InvalidSpelling { message: "{spelling[0]} would look like part of the house number" }
  }

  first = @by_name.get_or_insert(name.reading(lexicon), given).spelling
  if first != spelling {
    fail InvalidSpelling {
      message: "\"{name.words.join(" ")}\" is already spelled \"{first.join(" ")}\"",
    }
  }
}

// The first of the name's numbers that the spelling doesn't have in its turn.
fn lost_word(lexicon: Lexicon, name: LocalName, spelling: [Text]) -> Text? {
  var rest = spelling
  for position, word in name.words {
    if has_to_stay(lexicon, name, position) {
      at = rest.find(word) else return word
      rest = rest[at + 1..]
    }
  }

  none
}

// The C of BLOCK C counts as a number, but JOHN F KENNEDY HOUSE may be JFK HSE.
fn has_to_stay(lexicon: Lexicon, name: LocalName, at: Int) -> Bool {
  word = name.words[at]
  has_digit(word) or match name.field {
    :unit => lexicon.is_fixed(:unit, word)
    :building => is_letter(word) and [at - 1, at + 1].any(beside => {
      name.words.get(beside) is some(other) and lexicon.may_be_marker(:building, other)
    })
    :recipient | :street | :town => false
  }
}

// 42 STREET already starts like a number, and its spelling has to keep the 42.
fn has_acceptable_start(lexicon: Lexicon, street: [Text], spelling: [Text]) -> Bool {
  lexicon.street_start(spelling) == :clear
    or (spelling[0] == street[0] and lexicon.street_start(street) != :clear)
}
