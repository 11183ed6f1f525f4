import ./layout { Layout }
import ./rulebook
import ./samples { example_rules, fitted, roomy }

// Shows the parts of each guess that aren't empty.
fn guessed(text: Str) -> List<Text> {
  of(rulebook.parse(example_rules), text).map(guess => {
    Address { recipient, building, unit, house_number, street, town, .. } = guess.address
    names = [recipient, building, unit, [house_number], street, town]
    names.map(name => name.join(" ")).filter(name => not name.is_empty()).join("|")
  })
}

test "an address that only lacks a good postal code is known in full" {
  ending = each("", " TW10 6F", ", TW10 6FF, England")
  expect guessed("Al, Rose House, Flat 1, 2 Mill Road, West Ham{ending}")
    == ["AL|ROSE HOUSE|FLAT 1|2|MILL ROAD|WEST HAM"]
}

test "an address with an unclear street stands for each street that it may be on" {
  expect guessed("Al, 2 Mill Road Petersham, Ham 12345")
    == ["MILL|HAM", "MILL ROAD|HAM", "MILL ROAD PETERSHAM|HAM", "ROAD|HAM", "ROAD PETERSHAM|HAM"]
  expect guessed("Al Ray Mill Road, Ham").has("MILL ROAD|HAM")
  expect guessed("Flat 2 Broadway, Ham 12345") == ["BROADWAY|HAM"]
}

test "the street is among the guesses, whatever the shape of the number before it" {
  start = each("", "Rose House ")
  number = each("2", "2 A", "2 1/2", "2 ½", "2 & 4", "2 A-B") + each("", ",")
  street = each("BROADWAY", "GREAT NORTH MEWS", "42 STREET")
  expect guessed("{start}{number} {street}, Petersham, Ham 12345").has("{street}|HAM")
}

test "the guesses are the same with or without a space after an abbreviation's full stop" {
  street = each("W.42nd Street", "Old E.5 Av", "Highway N.12")
  expect guessed("2 {street}, Petersham, Ham")
    == guessed("2 {street.replace(".", ". ")}, Petersham, Ham")
}

test "the guesses are the same with or without a space after a unit word" {
  rest = each(", 2 Mill Road, Ham", " Broadway, Ham 12345")
  expect guessed("Flat-2{rest}") == guessed("Flat 2{rest}")
}

test "a street isn't guessed without its optional words" {
  expect guessed("Flat 2 Old Mill Road, Ham").filter(guess => guess.starts_with("MILL")).is_empty()
}

test "an address with no listed town stands for nothing" {
  expect guessed(each("2 Mill Road, Petersham 12345", "2 Mill Road", "")).is_empty()
}

test "a very long line gives a few guesses for each word" {
  expect 0 < guessed("St ".repeat(125) + ", Ham" + " x".repeat(60)).size <= 125 * 8
}

test "guessing never crashes" (before: Text, after: Text) { _ = guessed("{before} Ham {after}") }

test "a street isn't shortened into one whose only address can't be split" {
  neighbor = each(
    "2 Gloucester Road, Ham",
    "2 Gloucester Rd, Ham TW10 6F",
    "2 Gloucester Road Petersham, Ham TW10 6FF",
    "2 Gloucester Road, Petersham, Ham TW10 6FF",
    "Flat 2 Gloucester Road, Ham TW10 6FF",
  )
  found = fitted(Layout { ..roomy, street: 18 }, ["5 Old Gloucester Road, Ham TW10 6FF", neighbor])
  expect found[0].starts_with("clash: the street \"OLD GLOUCESTER ROAD\" would be taken for")
}

test "a queued address keeps its street's name when a comma or a letter follows its number" {
  neighbor = each("2, Broadway, Petersham, Ham 11111", "2 A Broadway, Petersham, Ham 11111")
  expect fitted(Layout { ..roomy, street: 11 }, ["5 Old Broadway, Ham 11111", neighbor])[0]
    .starts_with("clash")
}

test "an address that can't be split doesn't hold back its own street, or another town's" {
  other = each(
    "2 Old Gloucester Road, Ham",
    "Flat 2 Old Gloucester Road, Ham TW10 6FF",
    "2 Gloucester Road, Ashford",
  )
  expect fitted(Layout { ..roomy, street: 18 }, ["5 Old Gloucester Road, Ham TW10 6FF", other])[0]
    == "5 GLOUCESTER ROAD|HAM TW10 6FF"
}

test "a building isn't shortened into one whose address has no postal code" {
  addresses = ["Old Mill House, 1 High St, Ham 11111", "Mill House, 1 High St, Ham"]
  expect fitted(Layout { ..roomy, building: 10 }, addresses)[0].starts_with("clash")
}
