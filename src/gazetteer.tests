import ./rulebook
import ./samples { example_rules }
import ./words { words_of }

// The parts are in Path's order, with bars between them.
fn path(text: Str) -> Path {
  parts = text.split('|').map(part => words_of(part))
  Path {
    town: parts[0],
    street: parts[1],
    house_number: parts[2].join(" "),
    building: parts[3],
    unit: parts[4],
    recipient: parts[5],
  }
}

// `own` is shown without its OLD and with é as e, and `other` is the only other address.
fn misleads(own: Str, other: Str) -> Bool {
  rules = rulebook.parse(example_rules + "[letters]\nÉ = E\nÈ = E")
  var names = Gazetteer.new()
  names.add(rules, path(own))
  names.add(rules, path(other))
  names.is_misleading(rules, path(own), path(own.replace("Old", "").replace("é", "e")))
}

test "a name mustn't become its neighbor's, or vanish" {
  other = "Ham|Mill Road|1|Rose House|Flat 2|Al"
  expect misleads(
    each(
      "Ham|Old Mill Road|9|||Bo",
      "Ham|Mill Road|1|Old Rose House||Bo",
      "Ham|Mill Road|1|Rose House|Old Flat 2|Bo",
      "Ham|Mill Road|1|Rose House|Flat 2|Old Al",
      "Ham|High Street|1|Old||Bo",
    ),
    other,
  )
}

test "a name that has lost a word mustn't be read as its neighbor's, by any abbreviation" {
  expect misleads("Ham|Old N Road|1|||", "Ham|North Road|1|||")
  expect misleads("Ham|Old North Road|1|||", "Ham|N Road|1|||")
  expect misleads("Ham|Mill Road|1|||Old Eng Co", "Ham|Mill Road|1|||England Company")

  expect not misleads("Ham|Old N Road|1|||", "Ham|South Road|1|||")
  expect not misleads("Ham|Mill Road|1|||Old Engineering Co", "Ham|Mill Road|1|||England Co")
}

test "a name may become one that's used somewhere else" {
  other = "Ham|Mill Road|1|Rose House|Flat 2|Al"
  expect not misleads(
    each(
      other,
      "Rye|Old Mill Road|1|Rose House|Flat 2|Al",
      "Ham|Mill Road|2|Old Rose House|Flat 2|Al",
      "Ham|Mill Road|1||Old Flat 2|Al",
      "Ham|Mill Road|1|Rose House|Flat 3|Old Al",
      "Ham|Mill Road|1|||Old Rose House",
    ),
    other,
  )
}

test "a name mustn't become its neighbor's plain name, unless they have an equal right to it" {
  expect misleads("Ham|Rosé Road|1|||", "Ham|Rose Road|1|||")
  expect misleads(each("Ham|Old Rose Road|1|||", "Ham|Old Rosé Road|1|||"), "Ham|Rosè Road|1|||")
  expect misleads("Ham|Old Rose N Road|1|||", "Ham|Rosè North Road|1|||")

  expect not misleads(each("Ham|Rose Road|1|||", "Ham|Rosé Road|1|||"), "Ham|Rosè Road|1|||")
}
