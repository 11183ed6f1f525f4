// The spellings that a person has chosen, each for one name in one town.
import ./address { Address }
import ./joints { spaced_unit }
import ./layout { Field }
import ./lexicon { Lexicon }
import ./local_name { LocalName }
import ./pieces { street_without_number }
import ./words { Words, as_typed, has_digit, is_letter }

// A row of the spellings file, as a person typed it.
pub data TypedSpelling { field: Str, town: Str, name: Str, spelling: Str }

// `cells` has the name and the spelling as the worksheet is to show them.
pub data HandSpelling { name: LocalName, spelling: Words, cells: (Text, Text) }

// Each is under the reading of its name.
pub type HandSpellings { pub readonly by_name: Map<LocalName, HandSpelling> = Map() }

pub data InvalidSpelling { message: Text }

pub fn HandSpellings.new() -> HandSpellings { HandSpellings {} }

// The hand spelling that covers one of the address's names.
pub fn HandSpellings.find(self, lexicon: Lexicon, address: Address, field: Field) -> Words? {
  if @by_name.is_empty() { return none }
  @by_name.get(address.local_name(field).reading(lexicon))?.spelling
}

// A row with a blank spelling is ignored, whatever else it has. `towns` is the rulebook's.
pub fn HandSpellings.add_typed(
  edit self,
  lexicon: Lexicon,
  towns: Map<Words, Words>,
  typed: TypedSpelling,
) {
  if words.lines_of(typed.spelling).is_empty() { return }
  @add(lexicon, interpret(lexicon, towns, typed))
}

fn HandSpellings.add(edit self, lexicon: Lexicon, given: HandSpelling) {
  HandSpelling { name, spelling, .. } = given
  if lost_word(lexicon, name, spelling) is some(word) {
    fail InvalidSpelling { message: "the spelling drops, changes or moves {word}" }
  }

  if name.field == :street and not has_acceptable_start(lexicon, name.words, spelling) {
    fail InvalidSpelling { message: "{spelling[0]} would look like part of the house number" }
  }

  first = @by_name.get_or_insert(name.reading(lexicon), given).spelling
  if first != spelling {
    fail InvalidSpelling {
      message: "\"{name.words.join(" ")}\" is already spelled \"{first.join(" ")}\"",
    }
  }
}

fn interpret(lexicon: Lexicon, towns: Map<Words, Words>, typed: TypedSpelling) -> HandSpelling {
  field = Field.from_name(typed.field.trim().lower_ascii())
    else fail InvalidSpelling { message: "there's no field called \"{typed.field}\"" }
  town = towns.get(lexicon.reading(:town, words_in(lexicon, :town, typed.town)))
    else fail InvalidSpelling { message: "\"{typed.town}\" isn't a listed town" }
  name_cell = if field == :town { as_typed(town) } else { typed.name }
  name = if field == :town { town } else { words_in(lexicon, field, typed.name) }
  if name.is_empty() { fail InvalidSpelling { message: "the name is missing" } }

  // A row for FLAT-2 is for FLAT 2, as in an address. Its spelling may join that number too.
  is_joined_unit = field == :unit and spaced_unit(lexicon, name) != name
  spelling = words_in(lexicon, field, typed.spelling)
  HandSpelling {
    name: LocalName {
      field,
      town,
      words: if is_joined_unit { spaced_unit(lexicon, name) } else { name },
    },
    spelling: if is_joined_unit { spaced_unit(lexicon, spelling) } else { spelling },
    cells: (tidied(lexicon, field, name_cell), tidied(lexicon, field, typed.spelling)),
  }
}

// A cell is left as it is if tidying it again would change it, as it would the ʼN that ŉ becomes.
fn tidied(lexicon: Lexicon, field: Field, cell: Str) -> Text {
  found = words_in(lexicon, field, cell)
  tidy = as_typed(found)
  if words_in(lexicon, field, tidy) == found { tidy } else { cell }
}

// The words that this would be in an address.
fn words_in(lexicon: Lexicon, field: Field, cell: Str) -> Words {
  typed = words.lines_of(cell).flatten()
  if field != :street or typed.is_empty() { return typed }
  street_without_number(lexicon, typed)
}

// The first of the name's numbers that the spelling doesn't have in its turn.
fn lost_word(lexicon: Lexicon, name: LocalName, spelling: [Text]) -> Text? {
  var rest = spelling
  for position, word in name.words {
    if has_to_stay(lexicon, name, position) {
      at = rest.find(word) else return word
      rest = rest[at + 1..]
    }
  }

  none
}

// The C of BLOCK C counts as a number, but JOHN F KENNEDY HOUSE may be JFK HSE.
fn has_to_stay(lexicon: Lexicon, name: LocalName, at: Int) -> Bool {
  word = name.words[at]
  has_digit(word) or match name.field {
    :unit => lexicon.is_fixed(:unit, word)
    :building => is_letter(word) and [at - 1, at + 1].any(beside => {
      name.words.get(beside) is some(other) and lexicon.may_be_marker(:building, other)
    })
    :recipient | :street | :town => false
  }
}

// 42 STREET already starts like a number, and its spelling has to keep the 42.
fn has_acceptable_start(lexicon: Lexicon, street: [Text], spelling: [Text]) -> Bool {
  lexicon.street_start(spelling) == :clear
    or (spelling[0] == street[0] and lexicon.street_start(street) != :clear)
}
