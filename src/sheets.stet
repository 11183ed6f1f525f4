// The CSV files: the addresses that come in, and the directory, queue and worksheet that go out.
import csv
import ./directory { Directory }
import ./fitting { Queued, Record }
import ./layout { Field }
import ./worksheet

pub data InvalidAddresses { line: Int, message: Text }

// Columns other than `id` and `address` are ignored.
pub fn read_records(text: Str) -> List<Record> {
  {
    read_rows(text)
  } catch csv.ParseError(e) {
    fail InvalidAddresses { line: e.line, message: "{e.kind.message()}" }
  }
}

fn read_rows(text: Str) -> List<Record> {
  var reader = csv.named_reader(text, ',')
  reader.rename_columns(name => name.trim().lower_ascii())
  (some(id_column), some(address_column)) = (reader.names.find("id"), reader.names.find("address"))
    else fail InvalidAddresses { line: 1, message: "the header needs the columns id and address" }

  var records = List<Record>(), lines = Map<Text, Int>()
  while reader.next() {
    id = reader.row[id_column]
    if id.is_blank() {
      fail InvalidAddresses { line: reader.line, message: "the id is missing" }
    }

    if lines.put(id, reader.line) is some(first) {
      fail InvalidAddresses { line: reader.line, message: "the id {id} is also on line {first}" }
    }

    records.push(Record { id, address: reader.row[address_column] })
  }

  records
}

// This is for the equipment, so nothing is added to a cell to protect a spreadsheet.
pub fn fitted_sheet(directory: Directory) -> Text {
  var sheet = csv.Writer.for_programs(',', line_ending: :lf)
  spare_count = directory.rules.layout.spare_count
  sheet.write_cell("id")
  for field in Field.all { sheet.write_cell(field.name) }
  for at in 0..Int(spare_count) { sheet.write_cell("spare{at + 1}") }
  sheet.end_row()

  for entry in directory.entries {
    row = entry.row
    for cell in [entry.id[..], row.recipient, row.building, row.unit, row.street, row.town] {
      sheet.write_cell(cell)
    }

    for spare in row.spares { sheet.write_cell(spare) }
    for _ in row.spares.size..spare_count { sheet.write_cell("") }
    sheet.end_row()
  }

  sheet.take_text()
}

// This is for a person with a spreadsheet, which needs the byte-order mark to show accents.
pub fn queue_sheet(queue: [Queued]) -> Text {
  var sheet = csv.Writer.for_people(',', line_ending: :lf)
  sheet.write_row(["id", "address", "reason", "detail"])
  for queued in queue {
    Queued { record, problem } = queued
    sheet.write_row([record.id, record.address, problem.reason.name, problem.detail])
  }

  "\u{feff}{sheet.take_text()}"
}

// This is for a spreadsheet too.
pub fn names_sheet(items: [worksheet.Item]) -> Text {
  var sheet = csv.Writer.for_people(',', line_ending: :lf)
  sheet.write_row(["field", "town", "name", "spelling", "queued"])
  for item in items {
    name = item.name
    sheet.write_row([
      name.field.name,
      name.town.join(" "),
      name.words.join(" "),
      "",
      "{item.queued}",
    ])
  }

  "\u{feff}{sheet.take_text()}"
}
