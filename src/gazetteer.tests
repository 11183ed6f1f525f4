import ./words { words_of }

// The parts are in Path's order, with bars between them.
fn path(text: Str) -> Path {
  parts = text.split('|').map(part => words_of(part))
  Path {
    town: parts[0],
    street: parts[1],
    house_number: parts[2].join(" "),
    building: parts[3],
    unit: parts[4],
    recipient: parts[5],
  }
}

// `own` is shown without its OLD, and `other` is the only other address.
fn misleads(own: Str, other: Str) -> Bool {
  var names = Gazetteer.new()
  names.add(path(own))
  names.add(path(other))
  names.is_misleading(path(own), path(own.replace("Old", "")))
}

test "a name mustn't become its neighbor's, or vanish" {
  other = "Ham|Mill Road|1|Rose House|Flat 2|Al"
  expect misleads(
    each(
      "Ham|Old Mill Road|9|||Bo",
      "Ham|Mill Road|1|Old Rose House||Bo",
      "Ham|Mill Road|1|Rose House|Old Flat 2|Bo",
      "Ham|Mill Road|1|Rose House|Flat 2|Old Al",
      "Ham|High Street|1|Old||Bo",
    ),
    other,
  )
}

test "a name may become one that's used somewhere else" {
  other = "Ham|Mill Road|1|Rose House|Flat 2|Al"
  expect not misleads(
    each(
      other,
      "Rye|Old Mill Road|1|Rose House|Flat 2|Al",
      "Ham|Mill Road|2|Old Rose House|Flat 2|Al",
      "Ham|Mill Road|1||Old Flat 2|Al",
      "Ham|Mill Road|1|Rose House|Flat 3|Old Al",
      "Ham|Mill Road|1|||Old Rose House",
    ),
    other,
  )
}
