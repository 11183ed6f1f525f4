// The CSV files: the addresses and hand spellings that come in, and the fitted directory, the queue
// and the worksheet that go out.
import csv
import ./directory { Directory }
import ./fitting { Queued, Record }
import ./hand { HandSpellings, TypedSpelling }
import ./layout { Field }
import ./local_name { LocalName }
import ./rulebook { Rulebook }
import ./words { as_typed }
import ./worksheet

pub data InvalidSheet { line: Int, message: Text }

// A file that comes in. Its columns are found by name, whatever their case and order.
type Input { reader: csv.Reader }

fn Input.new(text: Str) -> Input {
  var reader = csv.named_reader(text, ',') catch e { fail broken_csv(e) }
  reader.rename_columns(name => name.trim().lower_ascii()) catch e { fail broken_csv(e) }
  Input { reader }
}

fn Input.column(self, name: Str) -> Size? { @reader.names.find(name) }

// Moves to the next row, or returns false at the end.
fn Input.next(edit self) -> Bool {
  @reader.next() catch e { fail broken_csv(e) }
}

fn Input.cell(self, column: Size) -> Str { @reader.row[column] }

fn Input.line(self) -> Int { @reader.line }

fn broken_csv(error: csv.ParseError) -> InvalidSheet {
  InvalidSheet { line: error.line, message: "{error.kind.message()}" }
}

fn header_lacks(columns: Str) -> InvalidSheet {
  InvalidSheet { line: 1, message: "the header needs the {columns}" }
}

// Columns other than `id` and `address` are ignored.
pub fn read_records(text: Str) -> List<Record> {
  var input = Input.new(text)
  (some(id_column), some(address_column)) =
    (input.column("id"), input.column("address")) else fail header_lacks("columns id and address")

  var records = List<Record>(), lines = Map<Text, Int>()
  while input.next() {
    (id, line) = (input.cell(id_column), input.line())
    if id.is_blank() { fail InvalidSheet { line, message: "the id is missing" } }
    if lines.put(id, line) is some(first) {
      fail InvalidSheet { line, message: "the id {id} is also on line {first}" }
    }

    records.push(Record { id, address: input.cell(address_column) })
  }

  records
}

const spelling_columns: [Str; 4] = ["field", "town", "name", "spelling"]

// Other columns are ignored.
pub fn read_spellings(rules: Rulebook, text: Str) -> HandSpellings {
  var input = Input.new(text)
  columns = spelling_columns.map(name => input.column(name) else fail header_lacks("column {name}"))

  var spellings = HandSpellings.new()
  while input.next() {
    cells = columns.map(column => csv.unescape_formula(input.cell(column)))
    typed = TypedSpelling { field: cells[0], town: cells[1], name: cells[2], spelling: cells[3] }
    spellings.add_typed(rules.lexicon, rules.towns, typed) catch e {
      fail InvalidSheet { line: input.line(), message: e.message }
    }
  }

  spellings
}

// This is for the equipment, so nothing is added to a cell to protect a spreadsheet.
pub fn fitted_sheet(directory: Directory) -> Text {
  var sheet = csv.Writer.for_programs(',', line_ending: :lf)
  spare_count = directory.rules.layout.spare_count
  sheet.write_cell("id")
  for field in Field.all { sheet.write_cell(field.name) }
  for at in 0..Int(spare_count) { sheet.write_cell("spare{at + 1}") }
  sheet.end_row()

  for entry in directory.entries {
    row = entry.row
    for cell in [entry.id[..], row.recipient, row.building, row.unit, row.street, row.town] {
      sheet.write_cell(cell)
    }

    for spare in row.spares { sheet.write_cell(spare) }
    for _ in row.spares.size..spare_count { sheet.write_cell("") }
    sheet.end_row()
  }

  sheet.take_text()
}

// This is for a person with a spreadsheet, which needs the byte-order mark to show accents.
pub fn queue_sheet(queue: [Queued]) -> Text {
  var sheet = csv.Writer.for_people(',', line_ending: :lf)
  sheet.write_row(["id", "address", "reason", "detail"])
  for queued in queue {
    Queued { record, problem } = queued
    sheet.write_row([record.id, record.address, problem.reason.name, problem.detail])
  }

  "\u{feff}{sheet.take_text()}"
}

// This is for a spreadsheet too, and comes back to `read_spellings`.
pub fn names_sheet(items: [worksheet.Item]) -> Text {
  var sheet = csv.Writer.for_people(',', line_ending: :lf)
  sheet.write_row(["field", "town", "name", "spelling", "queued"])
  for item in items {
    LocalName { field, town, .. } = item.name
    (name, spelling) = item.by_hand?.cells else (as_typed(item.name.words), "")
    sheet.write_row([field.name, as_typed(town), name, spelling, "{item.queued}"])
  }

  "\u{feff}{sheet.take_text()}"
}
