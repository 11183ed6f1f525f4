import ./layout { Layout }
import ./rulebook
import ./samples { example_rules }

const more_words =
  "[abbreviations]\nStreet = Str\n[optional words]\nHouse\n[letters]\nĂ = A\n[towns]\nRăy"

const lengths = Layout {
  recipient: 3,
  building: 4,
  unit: 5,
  street: 11,
  town: 9,
  spare: 6,
  spare_count: 1,
}

// Each of its fields is full.
fn ann() -> Entry {
  Entry {
    id: "ann",
    address: Address {
      recipient: ["ANN"],
      building: ["ROSÉ", "HOUSE"],
      unit: ["APARTMENT", "2"],
      house_number: "12",
      street: ["HIGH", "STREET"],
      town: ["HAM"],
      postal_code: "12345",
    },
    row: Row {
      recipient: "ANN",
      building: "ROSÉ",
      unit: "APT 2",
      street: "12 HIGH STR",
      town: "HAM 12345",
      spares: [],
    },
  }
}

// What becomes of a changed copy of Ann's entry, in a directory that has hers and knows Mill Road.
fn refusal(change: fn(edit Entry)) -> Refusal? {
  rules = Rulebook { ..rulebook.parse(example_rules + more_words), layout: lengths }
  var names = Gazetteer.new(), entry = ann()
  names.add(rules, path_of(rules.lexicon, Address { ..entry.address, street: ["MILL", "ROAD"] }))

  var directory = Directory.new(rules, names)
  directory.admit(entry) catch _ { panic("Ann's own entry is valid") }
  change(edit entry)
  directory.admit(entry) catch e { return e }
  none
}

test "a duplicate, another recipient and a neighbor are admitted" {
  expect refusal((edit entry) => entry.id = "again") is none
  expect refusal((edit entry) => {
    entry.address.recipient = ["ANN", "LEE"]
    entry.row.spares = ["R:LEE"]
  }) is none

  expect refusal((edit entry) => {
    entry.address.house_number = "1"
    entry.row.street = "1 HIGH STR"
  }) is none

  expect refusal((edit entry) => {
    entry.row.unit = "APT"
    entry.row.spares = ["U:2"]
  }) is none
}

test "the same address is admitted again when it's typed with abbreviations" {
  expect refusal((edit entry) => {
    entry.address.building = ["ROSÉ", "HO"]
    entry.address.unit = ["APT", "2"]
    entry.address.street = ["HIGH", "ST"]
  }) is none
}

test "one character or one spare field too many is refused" {
  expect refusal((edit entry) => entry.row.recipient += "X") == :too_long
  expect refusal((edit entry) => entry.row.building += "X") == :too_long
  expect refusal((edit entry) => entry.row.unit += "X") == :too_long
  expect refusal((edit entry) => entry.row.street += "X") == :too_long
  expect refusal((edit entry) => entry.row.town += "X") == :too_long
  expect refusal((edit entry) => entry.row.spares = ["B:HOUSE"]) == :too_long
  expect refusal((edit entry) => entry.row.spares = ["B:HO", "R:LEE"]) == :too_long
}

test "a listed letter is refused in any field" {
  expect refusal((edit entry) => entry.row.recipient = "ĂNN") == :listed_letter
  expect refusal((edit entry) => entry.row.building = "ROSĂ") == :listed_letter
  expect refusal((edit entry) => entry.row.unit = "ĂPT 2") == :listed_letter
  expect refusal((edit entry) => entry.row.street = "12Ă HIGH ST") == :listed_letter
  expect refusal((edit entry) => entry.row.town = "HĂM 12345") == :listed_letter
  expect refusal((edit entry) => entry.row.spares = ["R:Ă"]) == :listed_letter
}

test "a number that isn't whole is refused" {
  expect refusal((edit entry) => entry.address.house_number = each("1", "2", "123"))
    == :number_shortened
  expect refusal((edit entry) => entry.address.postal_code = each("2345", "123456"))
    == :number_shortened
  expect refusal((edit entry) => entry.address.unit = ["APT", each("22", "B", "TWO")])
    == :number_shortened
  expect refusal((edit entry) => entry.address.unit = ["APT", "2", "2"]) == :number_shortened
}

test "a second spelling of a street is refused" {
  expect refusal((edit entry) => entry.row.street = "12 HIGH ST") == :street_respelled
  expect refusal((edit entry) => entry.row.spares = ["S:N"]) == :street_respelled
  expect refusal((edit entry) => {
    entry.address.street = ["HIGH", "ST"]
    entry.row.street = "12 HIGH ST"
  }) == :street_respelled
}

test "a row with a change that isn't approved is refused" {
  expect refusal((edit entry) => entry.row.building = "ROS") == :unapproved_change
  expect refusal((edit entry) => entry.row.town = "RYE 12345") == :unapproved_change
}

test "a row with the name of a neighbor is refused, though that one has no row" {
  expect refusal((edit entry) => {
    entry.address.street = ["OLD", "MILL", "ROAD"]
    entry.row.street = "12 MILL RD"
  }) == :neighbors_name

  expect refusal((edit entry) => {
    entry.address.town = ["THE", "HAM"]
    entry.address.postal_code = "12346"
    entry.row.town = "HAM 12346"
  }) == :neighbors_name
}

test "a row with the plain name of another town is refused" {
  expect refusal((edit entry) => {
    entry.address.town = ["THE", "RAY"]
    entry.row.town = "RAY 12345"
  }) == :neighbors_name
}

test "a row that stands for something else already is refused" {
  expect refusal((edit entry) => entry.address.recipient = ["ANNE"]) == :same_as("ann")
  expect refusal((edit entry) => {
    entry.address.building = ["ROSÉ", "COURT"]
    entry.row.recipient = "BO"
    entry.row.spares = ["R:RAY"]
  }) == :same_as("ann")
}
