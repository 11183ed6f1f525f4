// The CSV files: the addresses and hand spellings that come in, and the fitted directory, the queue
// and the worksheet that go out.
import csv
import ./directory { Directory }
import ./fitting { Queued, Record }
import ./hand { HandSpelling, HandSpellings }
import ./joints { spaced_unit }
import ./layout { Field }
import ./lexicon { Lexicon }
import ./local_name { LocalName }
import ./pieces { street_without_number }
import ./rulebook { Rulebook }
import ./words { Words, as_typed }
import ./worksheet

pub data InvalidSheet { line: Int, message: Text }

// Columns other than `id` and `address` are ignored.
pub fn read_records(text: Str) -> List<Record> {
  {
    read_rows(text)
  } catch csv.ParseError(e) {
    fail InvalidSheet { line: e.line, message: "{e.kind.message()}" }
  }
}

fn read_rows(text: Str) -> List<Record> {
  var reader = csv.named_reader(text, ',')
  reader.rename_columns(name => name.trim().lower_ascii())
  (some(id_column), some(address_column)) = (reader.names.find("id"), reader.names.find("address"))
    else fail InvalidSheet { line: 1, message: "the header needs the columns id and address" }

  var records = List<Record>(), lines = Map<Text, Int>()
  while reader.next() {
    id = reader.row[id_column]
    if id.is_blank() {
      fail InvalidSheet { line: reader.line, message: "the id is missing" }
    }

    if lines.put(id, reader.line) is some(first) {
      fail InvalidSheet { line: reader.line, message: "the id {id} is also on line {first}" }
    }

    records.push(Record { id, address: reader.row[address_column] })
  }

  records
}

const spelling_columns: [Str; 4] = ["field", "town", "name", "spelling"]

// Other columns are ignored, and so are rows with a blank spelling.
pub fn read_spellings(rules: Rulebook, text: Str) -> HandSpellings {
  {
    read_spelling_rows(rules, text)
  } catch csv.ParseError(e) {
    fail InvalidSheet { line: e.line, message: "{e.kind.message()}" }
  }
}

fn read_spelling_rows(rules: Rulebook, text: Str) -> HandSpellings {
  var reader = csv.named_reader(text, ',')
  reader.rename_columns(name => name.trim().lower_ascii())
  columns = spelling_columns.map(name => {
    reader.names.find(name)
      else fail InvalidSheet { line: 1, message: "the header needs the column {name}" }
  })

  var spellings = HandSpellings.new()
  while reader.next() {
    cells = columns.map(at => csv.unescape_formula(reader.row[at]))
    {
      if spelling_in(rules, cells) is some(given) { spellings.add(rules.lexicon, given) }
    } catch hand.InvalidSpelling(e) {
      fail InvalidSheet { line: reader.line, message: e.message }
    }
  }

  spellings
}

// Returns none if the spelling is blank.
fn spelling_in(rules: Rulebook, cells: [Text]) -> HandSpelling? {
  [field_name, town_name, name, spelling] = cells else panic("there's a cell for each column")
  if words.lines_of(spelling).is_empty() { return none }

  field = Field.from_name(field_name.trim().lower_ascii())
    else fail hand.InvalidSpelling { message: "there's no field called \"{field_name}\"" }
  town = rules.towns.get(rules.lexicon.reading(:town, words_in(rules.lexicon, :town, town_name)))
    else fail hand.InvalidSpelling { message: "\"{town_name}\" isn't a listed town" }
  typed_name = if field == :town { as_typed(town) } else { name }
  name_words = if field == :town { town } else { words_in(rules.lexicon, field, name) }
  if name_words.is_empty() { fail hand.InvalidSpelling { message: "the name is missing" } }

  var given = HandSpelling {
    name: LocalName { field, town, words: name_words },
    spelling: words_in(rules.lexicon, field, spelling),
    cells: (tidied(rules.lexicon, field, typed_name), tidied(rules.lexicon, field, spelling)),
  }

  // A row for FLAT-2 is for FLAT 2, as in an address. Its spelling may join that number too.
  if field == :unit and spaced_unit(rules.lexicon, name_words) != name_words {
    given.name.words = spaced_unit(rules.lexicon, name_words)
    given.spelling = spaced_unit(rules.lexicon, given.spelling)
  }

  given
}

// A cell is left as it is if tidying it again would change it, as it would the ʼN that ŉ becomes.
fn tidied(lexicon: Lexicon, field: Field, cell: Str) -> Text {
  found = words_in(lexicon, field, cell)
  tidy = as_typed(found)
  if words_in(lexicon, field, tidy) == found { tidy } else { cell }
}

// The words that this would be in an address.
fn words_in(lexicon: Lexicon, field: Field, cell: Str) -> Words {
  typed = words.lines_of(cell).flatten()
  if field != :street or typed.is_empty() { return typed }
  street_without_number(lexicon, typed)
}

// This is for the equipment, so nothing is added to a cell to protect a spreadsheet.
pub fn fitted_sheet(directory: Directory) -> Text {
  var sheet = csv.Writer.for_programs(',', line_ending: :lf)
  spare_count = directory.rules.layout.spare_count
  sheet.write_cell("id")
  for field in Field.all { sheet.write_cell(field.name) }
  for at in 0..Int(spare_count) { sheet.write_cell("spare{at + 1}") }
  sheet.end_row()

  for entry in directory.entries {
    row = entry.row
    for cell in [entry.id[..], row.recipient, row.building, row.unit, row.street, row.town] {
      sheet.write_cell(cell)
    }

    for spare in row.spares { sheet.write_cell(spare) }
    for _ in row.spares.size..spare_count { sheet.write_cell("") }
    sheet.end_row()
  }

  sheet.take_text()
}

// This is for a person with a spreadsheet, which needs the byte-order mark to show accents.
pub fn queue_sheet(queue: [Queued]) -> Text {
  var sheet = csv.Writer.for_people(',', line_ending: :lf)
  sheet.write_row(["id", "address", "reason", "detail"])
  for queued in queue {
    Queued { record, problem } = queued
    sheet.write_row([record.id, record.address, problem.reason.name, problem.detail])
  }

  "\u{feff}{sheet.take_text()}"
}

// This is for a spreadsheet too, and comes back to `read_spellings`.
pub fn names_sheet(items: [worksheet.Item]) -> Text {
  var sheet = csv.Writer.for_people(',', line_ending: :lf)
  sheet.write_row(["field", "town", "name", "spelling", "queued"])
  for item in items {
    LocalName { field, town, .. } = item.name
    (name, spelling) = item.by_hand?.cells else (as_typed(item.name.words), "")
    sheet.write_row([field.name, as_typed(town), name, spelling, "{item.queued}"])
  }

  "\u{feff}{sheet.take_text()}"
}
