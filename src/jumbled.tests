// Odd word lists and odd addresses together. The directory stops the run if a row breaks a rule, so
// these find where the planner and the checks disagree.
import random
import ./drawing { one_of }
import ./fitting { Fitted, Record }
import ./layout { Field, Layout }
import ./rulebook { Rulebook }
import ./samples { with_spellings }
import ./sheets
import ./splitting

const full_words: List<Text> = ["North", "Mill", "Mall", "Road", "Saint", "Flat", "Old", "Café"]
const short_words: List<Text> = ["N", "Ml", "St", "1st", "9", "#", "&", "S:"]
const numbers: List<Text> = ["7", "7b", "7/7", "7th", "b"]
const fields: List<Text> = ["recipient", "building", "unit", "street", "town"]

// Returns none if the rules are refused, as when two towns have one name.
fn odd_rules(edit rng: random.Rng, has_accents: Bool = false) -> Rulebook? {
  var text = "[postal codes]\n999\n[fields]\n"
  for field in fields { text.add("{field} = {4 + rng.below(9)}\n") }
  text.add("spare = {3 + rng.below(8)}\nspare count = {rng.below(4)}\n")
  text.add("[towns]\nHam\nOld Ham = North Mill\nSaint Mall Ham = Mall Ham\n")
  text.add("[numbered streets]\n{one_of(edit rng, full_words)}\n[street words]\nRoad\n")
  for field in fields[..4] {
    text.add("[{field} words]\n{one_of(edit rng, full_words + short_words)}\n")
  }

  for _ in 0..6 {
    scope = if rng.below(2) == 0 { "" } else { " in {one_of(edit rng, fields)}" }
    (word, short) = (one_of(edit rng, full_words), one_of(edit rng, short_words))
    if short.size < word.size { text.add("[abbreviations{scope}]\n{word} = {short}\n") }
    text.add("[optional words{scope}]\n{one_of(edit rng, full_words + ["Ml", "St"])}\n")
  }

  if has_accents {
    text = "{with_accents(edit rng, text)}[towns]\nÖld Ham\n[letters]\n"
    for (plain, accented) in accents + [('E', 'É'), ('B', 'Ḃ')] {
      text.add("{accented} = {plain}{one_of(edit rng, ["", "", "", "L", "TH"])}\n")
    }
  }

  rulebook.parse(text) catch _ { none }
}

// Only capitals get accents, which leaves the headings of the rules alone.
const accents: List<(Char, Char)> = [
  ('M', 'Ṁ'),
  ('M', 'Ṃ'),
  ('N', 'Ñ'),
  ('O', 'Ö'),
  ('S', 'Ś'),
  ('R', 'Ř'),
]

fn with_accents(edit rng: random.Rng, text: Str) -> Text {
  var typed = ""
  for c in text.chars {
    choices = accents.filter(((plain, _)) => plain == c)
    typed.push_char(choices.get(rng.below(3))?.1 else c)
  }

  typed
}

fn odd_records(edit rng: random.Rng) -> List<Record> {
  // Few words and few parts, so that names meet their rivals.
  vocabulary =
    List.filled_by(5, _ => one_of(edit rng, full_words + full_words + short_words + numbers))
  parts = List.filled_by(6, _ => {
    List.filled_by(rng.below(4), _ => one_of(edit rng, vocabulary)).join(" ")
  })

  List.filled_by(40, at => {
    picks = List.filled_by(3, _ => one_of(edit rng, parts))
    street = "{one_of(edit rng, ["7", "7", "7 b", ""])} {picks[2]} {one_of(edit rng, ["Road", "Road", ""])}"
    town = one_of(edit rng, ["Ham 123", "Ham 123", "Ham", "Old Ham 123", "Saint Mall Ham 123"])
    Record { id: "{at}", address: "{picks[0]}, {picks[1]}, {street}, {town}" }
  })
}

fn odd_directory(seed: u64) -> (List<Record>, Fitted)? {
  var rng = random.new(seed)
  rules = try odd_rules(edit rng)
  records = odd_records(edit rng)
  (records, fitting.fit(rules, records))
}

// Gives some of the names odd spellings, leaving out those that are refused.
fn with_odd_spellings(seed: u64, records: [Record], rules: Rulebook) -> Rulebook {
  var rng = random.new(~seed), rows = ""
  for record in records {
    parts = splitting.split(rules, record.address) catch _ { continue }
    field = Field.all[rng.below(5)]
    name = parts.name(field)
    kept = name.filter(_ => rng.below(3) > 0)
    added = List.filled_by(rng.below(2), _ => one_of(edit rng, full_words + short_words + ["b"]))
    spelling = if rng.below(2) == 0 { kept + added } else { added + kept }
    row = "{field.name},{parts.town.join(" ")},{name.join(" ")},{spelling.join(" ")}\n"
    _ = with_spellings(rules, rows + row) catch _ { continue }
    rows.add(row)
  }

  with_spellings(rules, rows)
}

test "whatever the word lists, no row breaks a rule or loses a digit" (seed: u64) {
  (records, fitted) = odd_directory(seed) else return
  check_digits(records, fitted)
}

test "nor does one with odd hand spellings" (seed: u64) {
  (records, plain) = odd_directory(seed) else return
  rules = with_odd_spellings(seed, records, plain.directory.rules)
  check_digits(records, fitting.fit(rules, records))
}

// Each word is typed with and without accents, so many neighbors have the same plain name.
fn accented_directory(seed: u64) -> (List<Record>, Rulebook)? {
  var rng = random.new(seed)
  rules = try odd_rules(edit rng, has_accents: true)
  records = odd_records(edit rng).map(record => {
    typed = with_accents(edit rng, record.address).replace("b", one_of(edit rng, ["b", "ḃ"]))
    Record { ..record, address: typed }
  })

  (records, rules)
}

test "nor does one with listed letters, and none of those is left" (seed: u64) {
  (records, rules) = accented_directory(seed) else return
  fitted = fitting.fit(each(rules, with_odd_spellings(seed, records, rules)), records)
  check_digits(records, fitted)
  expect sheets.fitted_sheet(fitted.directory).is_ascii()
}

test "the accented directories have plenty of rows, and of names with one plain form" {
  outcomes = List
    .filled_by(40, seed => accented_directory(u64(seed)))
    .filter_map(given => given.map(((records, rules)) => fitting.fit(rules, records)))
  expect outcomes.sum(fitted => fitted.directory.entries.size) > 100
  expect outcomes.sum(fitted => {
    fitted.queue.count(queued => queued.problem.detail.ends_with("once letters are replaced"))
  }) > 20
}

// This goes from the typed text to the row, so it covers the splitting too.
fn check_digits(records: [Record], fitted: Fitted) {
  for entry in fitted.directory.entries {
    typed = records[entry.id.to_int() else panic("an id is a position")].address
    row = entry.row
    written = row.recipient + row.building + row.unit + row.street + row.spares.join("")
    expect written.count("7") == typed.count("7") and row.town.ends_with("123")
  }
}

test "the odd directories have plenty of rows, and of clashes" {
  outcomes = List.filled_by(40, seed => odd_directory(u64(seed))).filter_map(outcome => outcome?.1)
  expect outcomes.sum(fitted => fitted.directory.entries.size) > 200
  expect outcomes.sum(fitted => fitted.queue.count(queued => queued.problem.reason == :clash)) > 20
}

const jumble: List<Text> = [
  "", "", ",", "1", "2b", "1/2", "1st", "First", "&", "b", "N", "North", "The", "Old", "Mill", "Mé",
  "Ho", "Ct", "Flat", "Apt", "No", "#", "St", "Saint", "Rd", "Hwy", "S:", "U:1",
]

// The directory refuses a row that breaks a rule, and that's a panic.
test "jumbled addresses are fitted or queued, and never crash" (seed: u64) {
  var rng = random.new(seed)
  layout = Layout {
    recipient: 1 + rng.below(9),
    building: 1 + rng.below(9),
    unit: 1 + rng.below(9),
    street: 1 + rng.below(14),
    town: 9,
    spare: 1 + rng.below(9),
    spare_count: u8(rng.below(4)),
  }

  addresses = List.filled_by(40, _ => {
    picks = List.filled_by(6, _ => one_of(edit rng, jumble))
    "{picks[..3].join(" ")}, {rng.below(2)} {picks[3..].join(" ")} Rd, Ham 11111"
  })

  expect samples.fitted(layout, addresses.map(text => text[..])).size == 40
}
