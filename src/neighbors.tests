import ./layout { Layout }
import ./rulebook
import ./samples { example_rules, fitted, roomy }

// Each name comes with the lengths that its addresses have for it. Shows each address's outcome.
fn outcomes(field: Field, typed: [(Str, List<Int>)]) -> List<Text> {
  rules = rulebook.parse(example_rules)
  names = typed.map(((text, lengths)) => {
    written = words.words_of(text)
    reading = ReadingKey.of(rules.lexicon, field, written)
    Name { written, reading, rooms: lengths.map(length => Room { length }) }
  })

  no_spares = Rulebook { ..rules, layout: Layout { ..rules.layout, spare_count: 0 } }
  spell(no_spares, field, names, :by_stage).flatten().map(outcome => {
    match outcome {
      :spelled(spelling) => spelling.text
      :queued(problem) => "{problem.reason.name}: {problem.detail}"
    }
  })
}

test "a name is spelled to suit its tightest address, but not one that nothing suits" {
  expect outcomes(:street, [("North Mill Road", [15, 13, 8])])
    == ["NORTH MILL RD", "NORTH MILL RD", "too_long: the street \"NORTH MILL ROAD\" doesn't fit"]
}

test "two names that would shrink to the same text are shortened differently" {
  expect outcomes(:recipient, [("Mr Engineering Co", [14])]) == ["MR ENG CO"]
  expect outcomes(:recipient, [("Mr Engineering Co", [9]), ("Mr England Co", [9])])
    == ["MR ENG CO", "ENG CO"]
}

test "a name backs up when another has no other choice" {
  expect outcomes(:building, [("Old Royal Mill", [10])]) == ["ROYAL MILL"]
  expect outcomes(:building, [
    ("Old Royal Mill", [10]),
    ("Royal Mill Of", [10]),
    ("Mill Of", [7]),
    ("Mill", [4]),
  ]) == ["OLD MILL", "ROYAL MILL", "MILL OF", "MILL"]
}

test "a name isn't shortened into a neighbor's, however that one is spelled" {
  expect outcomes(:street, [("Old Mill Road", [7])]) == ["MILL RD"]
  expect outcomes(:street, [("Old Mill Road", [7]), ("Mill Road", [9])]) == [
    "clash: the street \"OLD MILL ROAD\" would be taken for \"MILL ROAD\" once it's shortened",
    "MILL ROAD",
  ]
}

test "the name with more addresses wins, and the loser keeps those that it can" {
  found = outcomes(:street, [("New Mill Road", [7, 11]), ("Old Mill Road", [7, 7, 7])])
  expect found[0].starts_with("clash")
  expect found[1..] == ["NEW MILL RD", "MILL RD", "MILL RD", "MILL RD"]
}

test "a town may be shortened into one of its own names, but not into another town's" {
  layout = Layout { ..roomy, town: 21 }
  address = "1 High St, Kingston upon Thames 11111"
  expect fitted(layout, [address], "[towns]\nKingston upon Thames = Kingston Thames")
    == ["1 HIGH ST|KINGSTON THAMES 11111"]
  expect fitted(layout, [address], "[towns]\nHam = Kingston Thames")
    == ["clash: the town \"KINGSTON UPON THAMES\" would be taken for \"HAM\" once it's shortened"]
}

test "a name isn't shortened into an abbreviation of its neighbor's" {
  streets = ["500 Old North Road, Ham 11111", "5 North Road, Ham 11111"]
  expect fitted(Layout { ..roomy, street: 10 }, streets) == [
    "clash: the street \"OLD NORTH ROAD\" would be taken for \"NORTH ROAD\" once it's shortened",
    "5 NORTH RD|HAM 11111",
  ]
}

test "a name that loses a word doesn't push out the neighbor that it then looks like" {
  streets = ["5 Old Upper Saint John Road, Ham 11111", "5 Upper Saint John Road, Ham 11111"]
  found = fitted(Layout { ..roomy, street: 18 }, streets)
  expect found[0].starts_with("clash") and found[1] == "5 UPPER ST JOHN RD|HAM 11111"

  firms = ["Acme Engineering Limited, 1 High St Ham 11111", "Acme Engineering, 1 High St Ham 11111"]
  expect fitted(Layout { ..roomy, recipient: 11 }, firms)[0].starts_with("clash")
  expect fitted(Layout { ..roomy, recipient: 11 }, [firms[0], firms[0], firms[1]])[2]
    == "ACME ENG|1 HIGH ST|HAM 11111"
}

test "a town isn't shortened into an abbreviation of another" {
  towns = "[towns]\nThe Great North\nGreat North"
  expect fitted(Layout { ..roomy, town: 10 }, ["1 High St, The Great North 11111"], towns) == [
    "clash: the town \"THE GREAT NORTH\" would be taken for \"GREAT NORTH\" once it's shortened",
  ]
}
