// Generated directories, judged by the rules in NOTES.md. The judge has its own word list, and uses
// none of the program's helpers.
import csv
import random
import ./drawing { pick }
import ./fitting { Fitted, Record }
import ./row { Row }
import ./rulebook
import ./sheets
import ./worksheet

const lists = """
  [postal codes]
  999
  [towns]
  Ham = Ham, Surrey
  Old Ham
  North Ham
  [building words]
  House, Block
  [unit words]
  Flat
  [street words]
  Road
  [abbreviations]
  Road = Rd
  House = Ho
  Flat = Fl
  North = Nth
  Mill = Ml
  Mall = Ml
  [optional words]
  Old, New, Flat
  """

// Everything that a word may become. An empty text is its removal.
table allowed(word: Str) -> List<Text> {
  "ROAD"  => ["ROAD", "RD"]
  "HOUSE" => ["HOUSE", "HO"]
  "FLAT"  => ["FLAT", "FL", ""]
  "NORTH" => ["NORTH", "NTH"]
  "MILL"  => ["MILL", "ML"]
  "MALL"  => ["MALL", "ML"]
  "OLD"   => ["OLD", ""]
  "NEW"   => ["NEW", ""]
  else    => [word]
}

// The names are the recipient, building, unit, street and town.
data Sample { names: [Text; 5], number: Text, code: Text }

// The lengths are of the same five fields. `typed` has each sample as it stands in the input, and
// `damaged` has the ids of those that can't be split. `by_hand` is by field, town and name.
// If it `has_accents`, the program is given all of these through `accented`.
data World {
  lengths: [Int; 5],
  spare: Int,
  spare_count: Int,
  samples: List<Sample>,
  typed: List<Text>,
  damaged: Set<Text> = Set(),
  by_hand: Map<(Int, Text, Text), Text> = Map(),
  has_accents: Bool = false,
}

const fields: [Str; 5] = ["recipient", "building", "unit", "street", "town"]
const tags: [Str; 5] = ["R:", "B:", "U:", "S:", "T:"]

// Most of the addresses are at a few doors, so that names at every level meet their rivals.
fn world(seed: u64, size: Int) -> World {
  var rng = random.new(seed)
  samples = List.filled_by(size, _ => {
    names: [Text; 5] = [
      pick(edit rng, "AL MILL|AL MALL|OLD AL MILL|NEW AL MILL"),
      pick(edit rng, "|||||MILL HOUSE|MALL HOUSE|OLD MILL HOUSE|BLOCK 4"),
      pick(edit rng, "||||FLAT 1|FLAT 11"),
      pick(edit rng, "MILL ROAD|MALL ROAD|OLD MILL ROAD|NEW OLD MILL ROAD|NORTH MILL ROAD"),
      pick(edit rng, "HAM|HAM|HAM|HAM|OLD HAM|NORTH HAM"),
    ]
    Sample { names, number: pick(edit rng, "1|1|1|11|1-111"), code: pick(edit rng, "123|123|124") }
  })

  lengths = [
    4 + rng.below(7),
    4 + rng.below(9),
    1 + rng.below(6),
    6 + rng.below(9),
    6 + rng.below(7),
  ]
  typed = samples.map(sample => {
    Sample { names, number, code } = sample
    "{names[0]}, {names[1]}, {names[2]}, {number} {names[3]}, {names[4]} {code}"
  })

  World { lengths, spare: 4 + rng.below(6), spare_count: rng.below(3), samples, typed }
}

// The same addresses, as many different people might type them.
fn World.retyped(self, seed: u64) -> World {
  var rng = random.new(~seed)
  World { ..self, typed: @samples.map(sample => address_somehow(edit rng, sample)) }
}

// Damages every address that has one of the names that others may shrink into, so that only the
// queue has it.
fn World.with_damage(self, seed: u64) -> World {
  var rng = random.new(seed +% 1), given = copy self
  name = pick(edit rng, "AL MILL|MILL HOUSE|MILL ROAD|OLD MILL ROAD")
  for at, sample in @samples {
    if not sample.names.has(name) { continue }

    Sample { names, number, code } = sample
    start = "{names[0]}, {names[1]}, {names[2]}, {number} {names[3]}"
    ways = [
      "{start}, {names[4]}",
      "{start}, {names[4]} {code}9",
      "{start}, {names[4]} {code}, England",
      // These two hide the door, so they only keep a street's name.
      "{start} Petersham, {names[4]} {code}",
      "{start}, Petersham, {names[4]} {code}",
    ]
    given.typed[at] = ways[rng.below(if name == names[3] { 5 } else { 3 })]
    given.damaged.add("{at}")
  }

  given
}

// Spells some of the names by hand, often as a neighbor's name or spelling.
fn World.with_hand_spellings(self, seed: u64) -> World {
  var rng = random.new(seed +% 2), given = copy self
  is_spelled = List.filled_by(5, _ => rng.below(2) == 0)
  for _ in 0..1 + rng.below(100) {
    (sample, field) = (@samples[rng.below(@samples.size)], rng.below(5))
    name = sample.names[field]
    if name.is_empty() or not is_spelled[field] { continue }

    number = if name == "BLOCK 4" { " 4" } else { "" }
    ways = [
      "AL|AL M|AL ML|AL MILL|OLD AL ML|NEW AL MILL",
      "M HO|M HOUSE|ML HO|MILL HO|OLD ML HOUSE|BLK",
      "{name}|{name.replace("FLAT", "F")}|FL 1 11|FLAT 1 11",
      "MI RD|MI ROAD|ML RD|MILL RD|OLD MILL RD|NTH ML ROAD|NORTH MILL RD",
      "HM|O HAM|HAM|NTH HAM|NORTH HM|NTH HM",
    ]
    given.by_hand[(field, sample.names[4], name)] = pick(edit rng, ways[field]) + number
  }

  given
}

fn World.hand_spelling(self, sample: Sample, field: Int) -> Text? {
  @by_hand.get((field, sample.names[4], sample.names[field]))
}

// Everything that one of the sample's names may be written as.
fn World.forms(self, sample: Sample, field: Int) -> List<Text> {
  if @hand_spelling(sample, field) is some(spelling) {
    [spelling]
  } else {
    shortenings(sample.names[field])
  }
}

fn address_somehow(edit rng: random.Rng, sample: Sample) -> Text {
  // A recipient's abbreviation would make it another recipient, and these have none to use.
  names = sample.names.map(name => name_somehow(edit rng, name))
  number = sample.number.replace("-", pick(edit rng, "-| - |–"))

  // A comma can follow the house number if one comes before it too. Otherwise it's queued.
  street = pick(edit rng, "{number} {names[3]}|{number} {names[3]}|, {number}, {names[3]}")
  middle: [Text; 3] = match rng.below(3) {
    0 => [names[1], names[2], street]
    1 => [names[2], names[1], street]
    else => [names[1], street, names[2]]
  }

  county = if sample.names[4] == "HAM" { pick(edit rng, "|Surrey") } else { "" }
  var typed = names[0]
  for part in middle.list() + [names[4], county, sample.code] {
    if part.is_empty() { continue }

    // Nothing but punctuation parts a recipient from a building.
    if typed == names[0] and part == names[1] { typed.add(",") }

    // Nor does anything else tell a block's number from the house number, so it would be queued.
    if typed.ends_with(" 4") { typed.add(",") }
    typed.add("{pick(edit rng, " | |  |, |,|; |\n")}{part}")
  }

  typed
}

fn name_somehow(edit rng: random.Rng, name: Str) -> Text {
  var typed = ""
  for word in name.words() {
    if not typed.is_empty() {
      typed.add(pick(edit rng, if word[0].is_digit() { " " } else { " | | |\u{a0}|-" }))
    }

    typed.add(pick(edit rng, match word {
      "ROAD" => "Road|road|RD|Rd."
      "HOUSE" => "House|Ho|ho."
      "FLAT" => "Flat|fl|Fl."
      "NORTH" => "North|NTH"
      else => "{word}|{word.lower_ascii()}"
    }))
  }

  typed
}

fn World.fit(self) -> Fitted {
  var spellings = "field,town,name,spelling\n"
  for (field, town, name), spelling in @by_hand {
    spellings.add("{fields[field]},{town},{name},{spelling}\n")
  }

  @fit_with(spellings)
}

fn World.fit_with(self, spellings: Str) -> Fitted {
  var text = "{lists}\n[fields]\nspare = {@spare}\nspare count = {@spare_count}\n"
  for at, name in fields { text.add("{name} = {@lengths[at]}\n") }

  if @has_accents { text.add("[letters]\nÄ = AL\nÏ = IL\nÖ = OL\nǰ = U\n") }

  var rules = rulebook.parse(@accented(text))
  rules.hand_spellings = sheets.read_spellings(rules, @accented(spellings))
  records = List.filled_by(@typed.size, at => Record { id: "{at}", address: @accented(@typed[at]) })
  fitting.fit(rules, records)
}

// Types some words with letters whose replacements give those words back. The capital of ǰ is two
// characters, so that word is shorter once it's plain.
fn World.accented(self, text: Str) -> Text {
  var typed = copy text
  if not @has_accents { return typed }
  for (plain, with_accent) in [
    ("MALL", "MÄL"),
    ("MILL", "MÏL"),
    ("OLD", "ÖD"),
    ("HOUSE", "HOǰSE"),
  ] {
    capitalized = plain[..1] + plain[1..].lower_ascii()
    for form in [plain, capitalized, plain.lower_ascii()] {
      typed = typed.replace(form, with_accent)
    }
  }

  typed
}

// Each row with its sample's position, as the equipment would read them from fitted.csv.
fn rows_in(fitted: Fitted) -> List<(Int, Row)> {
  csv.rows(sheets.fitted_sheet(fitted.directory), ',')[1..].map(line => {
    row = Row {
      recipient: line[1],
      building: line[2],
      unit: line[3],
      street: line[4],
      town: line[5],
      spares: line[6..].filter(spare => not spare.is_empty()),
    }

    (line[0].to_int() else panic("an id is a position"), row)
  })
}

fn cells(row: Row) -> [Text; 5] {
  [row.recipient, row.building, row.unit, row.street, row.town]
}

// Reads the five names back from a row, and checks that the numbers are whole.
fn names_in(row: Row, sample: Sample) -> [Text; 5] {
  var names = cells(row)
  names[3] = "{row.street} ".strip_prefix("{sample.number} ") else panic("no house number")
  names[4] = " {row.town}".strip_suffix(" {sample.code}") else panic("no postal code")
  for at, edit name in names {
    for spare in row.spares {
      if spare.strip_prefix(tags[at]) is some(rest) { name.add(" {rest}") }
    }

    name = name.words().list().join(" ")
  }

  names
}

fn shortenings(name: Str) -> List<Text> {
  var all: List<Text> = [""]
  for word in name.words() {
    all = all.flat_map(start => allowed(word).map(form => copy "{start} {form}".trim()))
  }

  all
}

fn spelled_out(name: Str) -> Text {
  name.replace("RD", "ROAD").replace("NTH", "NORTH").replace("HOUSE", "HO").replace("HO", "HOUSE")
}

// Whether `written` has lost a word of `name`, and is now just what `other` may be abbreviated to.
fn shrinks_into(name: Str, written: Str, other: Str) -> Bool {
  size = written.words().count()
  size < name.words().count() and size == other.words().count() and shortenings(other).has(written)
}

fn is_another_town(name: Str, form: Str) -> Bool { form == "HAM" and name != "HAM" }

test "every rule holds of a crowded directory" (seed: u64) { judge(world(seed, 25)) }

test "every rule holds when each name is typed in several ways" (seed: u64) {
  judge(world(seed, 25).retyped(seed))
}

test "every rule holds when some addresses can't be split" (seed: u64) {
  judge(world(seed, 25).retyped(seed).with_damage(seed))
}

test "every rule holds whatever the hand spellings say" (seed: u64) {
  given = world(seed, 25).retyped(seed).with_hand_spellings(seed)
  judge(each(given, given.with_damage(seed)))
}

test "a directory with listed letters comes out just as its plain form does" (seed: u64) {
  given = world(seed, 25).retyped(seed).with_damage(seed)
  plain = each(given, given.with_hand_spellings(seed))
  (found, wanted) = (World { ..plain, has_accents: true }.fit(), plain.fit())
  expect rows_in(found) == rows_in(wanted)
  expect found.queue.map(queued => queued.problem.reason)
    == wanted.queue.map(queued => queued.problem.reason)
}

fn judge(given: World) {
  fitted = given.fit()
  accepted = rows_in(fitted)
    .map(((at, row)) => { (given.samples[at], row, names_in(row, given.samples[at])) })

  expect accepted.size + fitted.queue.size == given.samples.size
  expect fitted.queue.all(queued => {
    (queued.problem.reason is :clash | :too_long) != given.damaged.has(queued.record.id)
  })

  for (sample, row, names) in accepted {
    expect row.spares.size <= given.spare_count
      and row.spares.all(spare => spare.size <= given.spare)
    for at in 0..5 {
      expect cells(row)[at].size <= given.lengths[at]
      expect given.forms(sample, at).has(names[at])
    }

    expect not is_another_town(sample.names[4], names[4])
    for at, other in given.samples {
      if sample.names[4] == other.names[4] and spelled_out(names[3]) == other.names[3] {
        expect sample.names[3] == other.names[3]
      }

      if sample.names[4] == other.names[4] {
        expect not shrinks_into(sample.names[3], names[3], other.names[3])
      }

      if sample.number != other.number or given.typed[at].contains("Petersham") { continue }
      for field in 0..3 {
        is_neighbor = sample.names[field + 1..] == other.names[field + 1..]
        if is_neighbor and spelled_out(names[field]) == other.names[field] {
          expect sample.names[field] == other.names[field]
        }

        if is_neighbor {
          expect not shrinks_into(sample.names[field], names[field], other.names[field])
        }
      }
    }

    for (other, other_row, other_names) in accepted {
      expect (row == other_row) == (sample == other)
      if sample.number == other.number and sample.code == other.code {
        expect (names[1..] == other_names[1..]) == (sample.names[1..] == other.names[1..])
      }

      if sample.names[4] == other.names[4] {
        expect (names[3] == other_names[3]) == (sample.names[3] == other.names[3])
      }
    }
  }
}

test "the order of the input doesn't change any row" (seed: u64) {
  given = each(world(seed, 25), world(seed, 25).retyped(seed))
  reversed = World { ..given, samples: given.samples.reversed(), typed: given.typed.reversed() }
  expect given.fit().directory.entries.map(entry => entry.row)
    == reversed.fit().directory.entries.map(entry => entry.row).reversed()
}

test "it makes no difference how a name is typed, if it's also typed in full" (seed: u64) {
  given = world(seed, 15)
  twice = World {
    ..given,
    samples: given.samples + given.samples,
    typed: given.typed + given.typed,
  }

  mixed = World { ..twice, typed: given.retyped(seed).typed + given.typed }
  expect rows_in(mixed.fit()) == rows_in(twice.fit())
}

// How many spare fields these words need, or 9 if they can't be made to fit. Filling each field in
// turn is the best that can be done.
fn spares_needed(name: Str, number_size: Int, length: Int, spare: Int) -> Int {
  if number_size > length { return 9 }
  var count = 0, left = if number_size > 0 { length - number_size } else { length + 1 }
  for word in name.words() {
    if word.size + 1 > left {
      count += 1
      left = spare - 1
    }

    left -= word.size + 1
    if left < 0 { return 9 }
  }

  count
}

// Whether the sample fits, if each name may take any of the forms that `is_open` accepts.
fn World.can_fit(self, sample: Sample, is_open: fn(Str, Str) -> Bool) -> Bool {
  number_sizes = [0, 0, 0, sample.number.size, sample.code.size]
  var total = 0
  for at, name in sample.names {
    forms =
      @forms(sample, at).filter(form => is_open(name, form) and not is_another_town(name, form))
    total += forms.map(form => spares_needed(form, number_sizes[at], @lengths[at], @spare)).min()
      else panic("a name is one of its own forms")
  }

  total <= @spare_count
}

test "a lone address is accepted if it can be, and at the first stage that will do" (seed: u64) {
  given = world(seed, 1)
  sample = given.samples[0]
  entries = given.fit().directory.entries
  expect (entries.size == 1) == given.can_fit(sample, (_, _) => true)

  row = entries.first()?.row else return
  names = names_in(row, sample)
  keeps_words = [0, 1, 2, 3, 4].all(at => names[at].count(" ") == sample.names[at].count(" "))
  if given.can_fit(sample, (name, form) => form.count(" ") == name.count(" ")) {
    expect keeps_words
  }

  without_spares = World { ..given, spare_count: 0 }
  if without_spares.can_fit(sample, (name, form) => form.count(" ") == name.count(" ")) {
    expect row.spares.is_empty()
  }

  if without_spares.can_fit(sample, (name, form) => form == name) { expect names == sample.names }
}

test "the generated directories have every kind of outcome" {
  outcomes = List.filled_by(40, seed => world(u64(seed), 25).fit())
  expect outcomes.sum(fitted => fitted.directory.entries.size) > 300
  expect outcomes.sum(fitted => fitted.directory.entries.count(entry => entry.row.spares.size > 0))
    > 50
  expect outcomes.sum(fitted => fitted.queue.count(queued => queued.problem.reason == :clash)) > 50
  expect outcomes.all(
    fitted => fitted.queue.all(queued => queued.problem.reason is :clash | :too_long)
  )
}

// The spelling with its clear abbreviations spelled out. ML has two meanings.
fn clearly(field: Int, spelling: Str) -> Text {
  if field == 0 { return spelling }
  spelled_out(spelling).replace("FLAT", "FL").replace("FL", "FLAT")
}

// The names that two neighbors in this field have in common.
table fields_above(field: Int) -> List<Int> {
  0    => [1, 2, 3, 4]
  1    => [3, 4]
  2    => [1, 3, 4]
  3    => [4]
  else => []
}

// A hand spelling clashes if it can be read as a neighbor's name, or is a neighbor's hand spelling,
// unless it still reads as its own name.
fn World.clashes(self, sample: Sample, field: Int) -> Bool {
  (name, spelling) = (sample.names[field], @hand_spelling(sample, field) else return false)
  if clearly(field, spelling) == name { return false }

  listed: List<Text> = ["HAM", "OLD HAM", "NORTH HAM"]
  towns = listed.map(town => Sample { ..sample, names: ["", "", "", "", town] })
  (if field == 4 { towns } else { @samples }).any(other => {
    other_name = other.names[field]
    is_neighbor = other_name != name
      and fields_above(field).all(above => other.names[above] == sample.names[above])
      and (field >= 3 or other.number == sample.number)
    reads_as_other = spelling.words().count() == other_name.words().count()
      and shortenings(other_name).has(spelling)
    is_spelled_alike = @hand_spelling(other, field) is some(other_spelling)
      and clearly(field, other_spelling) == clearly(field, spelling)
    is_neighbor and (reads_as_other or is_spelled_alike)
  })
}

test "with room to spare, an address is queued just if one of its hand spellings clashes" (
  seed: u64,
) {
  given = World { ..world(seed, 25).with_hand_spellings(seed), lengths: [40; 5] }
  queue = given.fit().queue
  for at, sample in given.samples {
    clashes = [0, 1, 2, 3, 4].any(field => given.clashes(sample, field))
    expect queue.first_where(queued => queued.record.id == "{at}")?.problem.reason
      == if clashes { :clash } else { none }
  }
}

test "a lone address is accepted if there's room for its hand spellings" (seed: u64) {
  given = world(seed, 1).with_hand_spellings(seed)
  sample = given.samples[0]
  expect given.fit().queue.is_empty()
    == (not given.clashes(sample, 4) and given.can_fit(sample, (_, _) => true))
}

test "the worksheet counts the whole queue, and gives the same run when it's passed back" (
  seed: u64,
) {
  given = world(seed, 25).retyped(seed).with_hand_spellings(seed)
  first = given.fit()
  sheet = sheets.names_sheet(worksheet.items(first))
  lines = csv.rows(sheet, ',')[1..].list()
  expect lines.count(line => not line[3].is_empty()) == given.by_hand.size
  expect lines.sum(line => line[4].to_int() else panic("it's a count")) == first.queue.size

  again = given.fit_with(sheet)
  expect rows_in(again) == rows_in(first) and again.queue == first.queue
}

test "the generated hand spellings are often used, and often clash" {
  worlds = List.filled_by(100, seed => world(u64(seed), 25).with_hand_spellings(u64(seed)))
  expect worlds.sum(given => given.fit().directory.hand_spellings_used()) > 100
  for field in 0..5 {
    expect worlds.any(given => given.samples.any(sample => given.clashes(sample, field)))
  }
}
