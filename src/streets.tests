import random
import ./drawing { one_of, pick, pick_each_word }
import ./layout { Layout }
import ./samples { example_rules, fitted, may_be, roomy }

fn sample_rules() -> Rulebook {
  rulebook.parse(example_rules + "[abbreviations in street]\nNortheast = NE")
}

fn in_ham(house_number: Str, street: Str) -> Address {
  Address { house_number, street: words.words_of(street), town: ["HAM"], postal_code: "" }
}

fn detail(own: Address, others: [Text]) -> Text? {
  rules = sample_rules()
  var known = Streets.new()
  known.add(rules.lexicon, own)
  for other in others { known.add(rules.lexicon, in_ham("1", other)) }
  known.doubt(rules, own)?.detail
}

test "letters that are run together may be an abbreviation" {
  expect detail(in_ham("1", "N E Road"), ["Northeast Rd"])
    == "the street \"N E ROAD\" may be \"NORTHEAST RD\""
}

test "a house number's letter only counts if it may be a street's initial" {
  expect detail(in_ham("1 J", "F Kennedy Road"), ["J F Kennedy Road"])
    == "the street may be \"J F KENNEDY ROAD\", or J may be the house number's"
  expect detail(in_ham("1 J", "N Main St"), ["J North Main St"]) is not none
  expect detail(in_ham("5 C", "S Lewis Rd"), ["S Lewis Rd", "South Lewis Road"])
    == "the street may be \"C S LEWIS RD\" or \"SOUTH LEWIS ROAD\""

  expect detail(in_ham("5 C", "S Lewis Rd"), ["S Lewis Road"]) is none
  expect detail(in_ham("5 C", "South Lewis Rd"), ["S Lewis Road"]) is none
  expect detail(in_ham("1 A", "Bridge Road"), ["Abridge Road"]) is none
  expect detail(in_ham("1J", "F Kennedy Road"), ["JF Kennedy Road"]) is none
}

test "a street of very many letters is settled without trying each way to read it" {
  letters = in_ham("1", "N ".repeat(240) + "Road")
  expect detail(letters, ["NN ".repeat(120) + "Lane"]) is none
  expect detail(letters, ["NN North ".repeat(80) + "Road"]) is not none
}

// Every way to run the lone letters together or spell them out.
fn variants(street: [Text]) -> List<Words> {
  var all = List<Words>()
  if street.is_empty() { all.push([]) }
  for end in 1..=street.size {
    if end > 1 and street[..end].any(word => word.size > 1) { break }
    word = street[..end].join("")
    ways: Words = match word {
      "N" => ["N", "NORTH"]
      "E" => ["E", "EAST"]
      else => [word]
    }

    for rest in variants(street[end..]) { all.append(ways.map(way => [way] + rest)) }
  }

  all
}

fn drawn_street(edit rng: random.Rng, choices: Str) -> Text {
  List.filled_by(1 + rng.below(3), _ => pick(edit rng, choices)).join(" ") + " Road"
}

test "a street is in doubt just when a way to read its letters gives another" (seed: u64) {
  var rng = random.new(seed)
  lexicon = sample_rules().lexicon
  own = in_ham("1", drawn_street(edit rng, "N|N|E|E|J|North|NE|Mill"))
  others = List.filled_by(30, _ => drawn_street(edit rng, "N|E|J|North|East|NE|NJ|Northeast|Mill"))
  readings = others
    .map(other => lexicon.reading(:street, words.words_of(other)))
    .filter(reading => reading != lexicon.reading(:street, own.street))
  expect (detail(own, others) is not none)
    == variants(own.street).any(variant => readings.has(lexicon.reading(:street, variant)))
}

test "a street with a lone letter is queued if it may be another, spelled out" {
  addresses = ["1 N Road, Ham 11111", "2 N. Rd, Ham 11111", "3 North Road, Ham 11111"]
  expect fitted(roomy, addresses)
    == [may_be("N ROAD", "NORTH ROAD"), may_be("N RD", "NORTH ROAD"), "3 NORTH ROAD|HAM 11111"]

  expect fitted(roomy, ["4 N Road, Ashford 11111", "5 E Street, Ham 11111", addresses[2]])
    == ["4 N ROAD|ASHFORD 11111", "5 E STREET|HAM 11111", "3 NORTH ROAD|HAM 11111"]
  expect fitted(roomy, ["6 N Main St, Ham 11111", "7 North Main Street, Ham 11111"])
    == ["6 NORTH MAIN STREET|HAM 11111", "7 NORTH MAIN STREET|HAM 11111"]
}

test "a street with lone letters is queued if it may be another, run together" {
  expect fitted(roomy, [
    "1 J. F. Kennedy Road, Ham 11111",
    "2 J F Kennedy Rd, Ham 11111",
    "3 J.F. Kennedy Road, Ham 11111",
    "4 J. F. Kennedy Road, Ashford 11111",
  ])
    == [
      may_be("J F KENNEDY ROAD", "JF KENNEDY ROAD"),
      may_be("J F KENNEDY RD", "JF KENNEDY ROAD"),
      "3 JF KENNEDY ROAD|HAM 11111",
      "4 J F KENNEDY ROAD|ASHFORD 11111",
    ]
}

test "a lone letter is queued even if the other street is queued too" {
  other = each("6 East Street, Ham", "6 East Street Petersham, Ham 11111")
  expect fitted(roomy, ["5 E Street, Ham 11111", other])[0] == may_be("E STREET", "EAST STREET")
}

test "an address that's queued for a lone letter keeps its street's name" {
  addresses = ["1 Mill JF Rd Ham 11111", "2 Mill J F Rd Ham 11111", "3 Old Mill J F Rd Ham 11111"]
  expect fitted(Layout { ..roomy, street: 13 }, addresses) == [
    "1 MILL JF RD|HAM 11111",
    may_be("MILL J F RD", "MILL JF RD"),
    "clash: the street \"OLD MILL J F RD\" would be taken for \"MILL J F RD\" once it's shortened",
  ]
}

// The ways to type each word of a street. The first has no lone letter.
const lettered_streets: List<Text> = [
  "North|N|N. + Road|Rd",
  "Avenue|Av + East|E",
  "South|S + West|W + Street|St",
  "J.F.|JF|J F|J. F. + Kennedy + Road|Rd",
  "RLS|R L S|R. L. S. + Way",
  "West|W + DH|D H + Lawrence + Lane",
  "NW|N.W.|N W + Main + Street|St",
  "CS|C S + Road + South|S",
]

test "a street that's also typed without lone letters has one spelling in its town" (seed: u64) {
  var rng = random.new(seed)
  street = one_of(edit rng, lettered_streets)
  plain = street.split_text(" + ").map(word => word.cut('|').0).join(" ")

  // A letter next to the street word is the street's name, so 1 B Avenue East is on B Avenue.
  lettered = if plain.starts_with("Avenue") { "1B " } else { "1 B " }
  numbers = List.filled_by(6, _ => ["", "1 ", lettered, "1 1/2 "][rng.below(4)])
  addresses = numbers.map(number => "Al, {number}{pick_each_word(edit rng, street)}, Ham 11111")
  beside = fitted(roomy, (addresses + ["Al, {plain}, Ham 11111"]).map(text => text[..]))

  spelling = beside[6].strip_prefix("AL|") else panic("the plain one is accepted")
  for at, number in numbers {
    expect beside[at] == "AL|{number}{spelling}" or beside[at].starts_with("unclear: the street")

    // Nothing is queued for its own sake, or for another town's or another street's.
    others = ["Al, {plain}, Ashford 11111", "Al, Upper {plain}, Ham 11111"]
    expect fitted(roomy, [addresses[at], addresses[at], others[0], others[1]])[0].starts_with("AL|")
  }
}

test "a street with an initial has one spelling, which is its own or its hand spelling" (
  seed: u64,
) {
  var rng = random.new(seed)
  initials = pick(edit rng, "J|J F|C S|C E|J R R")
  name = "{initials} {pick(edit rng, "Lewis|Saint John")}"
  by_hand = pick(edit rng, "||street,Ham,{name} Road,Hand Rd")
  numbers = List.filled_by(4, _ => pick(edit rng, "|1 |123 |1B |1 B |1 1/2 "))
  own = numbers.map(number => {
    typed = name.replace("Saint", pick(edit rng, "Saint|St"))
    "Al, {number}{typed} {pick(edit rng, "Road|Rd")}, Ham 11111"
  })

  // The neighbor is on the street that's left without the initial.
  rest = name[2..].replace("S ", "South ").replace("E ", "East ")
  neighbor = "7 {rest} Road, Ham{pick(edit rng, "| 11111|, Petersham 11111")}"
  layout = Layout { ..roomy, street: 16 + rng.below(15) }
  found = fitted(layout, (own + [neighbor]).map(text => text[..]), by_hand: by_hand)

  var spellings = Set<Text>()
  for at, number in numbers {
    if found[at].strip_prefix("AL|{number}") is some(row) { spellings.add(row.cut('|').0) }
  }

  expect spellings.size <= 1
  for spelling in spellings {
    if by_hand.is_empty() {
      expect spelling.starts_with("{initials} ")
    } else {
      expect spelling == "HAND RD"
    }
  }
}

test "a queued address only shows that a letter is an initial if it's typed without that doubt" {
  own = "1 J F Kennedy Road, Ham 11111"
  ending = each("Ham", "Petersham, Ham 11111")
  clear = "{each("", "Rose House, ", "Flat 2, ")}J F Kennedy Road, {ending}"
  expect fitted(roomy, [own, clear])[0].starts_with("unclear: the street may be")

  in_doubt = "{each("3", "3,", "Flat")} J F Kennedy Road, {ending}"
  expect fitted(roomy, [own, in_doubt])[0] == "1 J F KENNEDY ROAD|HAM 11111"
}

test "a second initial is in doubt even where the other street would be shortened to it" {
  (layout, neighbor) = (Layout { ..roomy, street: 15 }, "15 C South Lewis Road, Ham 11111")
  expect fitted(layout, ["15 C S Lewis Rd, Ham 11111", neighbor]) == [
    "unclear: the street may be \"C S LEWIS RD\" or \"SOUTH LEWIS ROAD\"",
    "15 C S LEWIS RD|HAM 11111",
  ]
}

test "a second initial isn't replaced by another street's hand spelling" {
  own = "5 C S Lewis Rd, Ham 11111"
  expect fitted(roomy, [own], by_hand: "street,Ham,South Lewis Rd,{each("South", "Sth")} Lws Rd")[0]
    .starts_with("unclear: the street may be")
  expect fitted(roomy, [own], by_hand: "street,Ham,S Lewis Rd,S Lws Rd")
    == ["5 C S LWS RD|HAM 11111"]
}

test "a letter after a numbered street's own number or letter is still an abbreviation" {
  street = each("COUNTY ROAD 12", "COUNTY ROAD B", "HIGHWAY 61")
  expect fitted(roomy, ["1 {street} E, Ham 11111", "2 {street} East, Ham 11111"])
    == ["1 {street} EAST|HAM 11111", "2 {street} EAST|HAM 11111"]
}

// `_` is the letter.
const streets_with_own_letter: List<Text> = [
  "|Old|Upper + County + Road|Rd|Highway|Trunk| + _ + |Lower",
  "|State|Old + Highway|Hwy|Route + _ + |Lower",
  "Avenue|Av + _",
  "_ + Street|St",
]

test "a street with a letter of its own is never taken for one that has a word there" (seed: u64) {
  var rng = random.new(seed)
  street = pick_each_word(edit rng, one_of(edit rng, streets_with_own_letter))
  (letter, word) = [("N", "North"), ("S", "South"), ("E", "East"), ("W", "West")][rng.below(4)]
  (lettered, named) = (street.replace("_", letter), street.replace("_", word))
  addresses = ["1 {lettered}, Ham 11111", "1 {named}, Ham 11111"]
  layout = Layout { ..roomy, street: 10 + rng.below(20) }
  found = fitted(layout, addresses.map(text => text[..]), "[numbered streets]\nRoute")
  expect found[0].starts_with("unclear: the street")

  // The other may only get the letter if it has lost a word, and so still differs.
  if found[1].cut('|') is (field, some(_)) and field.words().has(letter) {
    expect named.starts_with("Old") and not field.contains("OLD")
  }
}
