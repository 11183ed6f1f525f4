import random
import ./drawing { pick }
import ./samples { example_rules }

fn sample_rules() -> Rulebook {
  rulebook.parse(example_rules + "[abbreviations in street]\nNortheast = NE")
}

fn in_ham(house_number: Str, street: Str) -> Address {
  Address { house_number, street: words.words_of(street), town: ["HAM"], postal_code: "" }
}

fn detail(own: Address, others: [Text]) -> Text? {
  rules = sample_rules()
  var known = Streets.new()
  known.add(rules.lexicon, own)
  for other in others { known.add(rules.lexicon, in_ham("1", other)) }
  known.doubt(rules, own)?.detail
}

test "letters that are run together may be an abbreviation" {
  expect detail(in_ham("1", "N E Road"), ["Northeast Rd"])
    == "the street \"N E ROAD\" may be \"NORTHEAST RD\""
}

test "a house number's letter only counts if it may be a street's initial" {
  expect detail(in_ham("1 J", "F Kennedy Road"), ["J F Kennedy Road"])
    == "the street may be \"J F KENNEDY ROAD\", or J may be the house number's"
  expect detail(in_ham("1 J", "N Main St"), ["J North Main St"]) is not none
  expect detail(in_ham("5 C", "S Lewis Rd"), ["S Lewis Rd", "South Lewis Road"])
    == "the street may be \"C S LEWIS RD\" or \"SOUTH LEWIS ROAD\""

  expect detail(in_ham("5 C", "S Lewis Rd"), ["S Lewis Road"]) is none
  expect detail(in_ham("5 C", "South Lewis Rd"), ["S Lewis Road"]) is none
  expect detail(in_ham("1 A", "Bridge Road"), ["Abridge Road"]) is none
  expect detail(in_ham("1J", "F Kennedy Road"), ["JF Kennedy Road"]) is none
}

test "a street of very many letters is settled without trying each way to read it" {
  letters = in_ham("1", "N ".repeat(240) + "Road")
  expect detail(letters, ["NN ".repeat(120) + "Lane"]) is none
  expect detail(letters, ["NN North ".repeat(80) + "Road"]) is not none
}

// Every way to run the lone letters together or spell them out.
fn variants(street: [Text]) -> List<Words> {
  var all = List<Words>()
  if street.is_empty() { all.push([]) }
  for end in 1..=street.size {
    if end > 1 and street[..end].any(word => word.size > 1) { break }
    word = street[..end].join("")
    ways: Words = match word {
      "N" => ["N", "NORTH"]
      "E" => ["E", "EAST"]
      else => [word]
    }

    for rest in variants(street[end..]) { all.append(ways.map(way => [way] + rest)) }
  }

  all
}

fn drawn_street(edit rng: random.Rng, choices: Str) -> Text {
  List.filled_by(1 + rng.below(3), _ => pick(edit rng, choices)).join(" ") + " Road"
}

test "a street is in doubt just when a way to read its letters gives another" (seed: u64) {
  var rng = random.new(seed)
  lexicon = sample_rules().lexicon
  own = in_ham("1", drawn_street(edit rng, "N|N|E|E|J|North|NE|Mill"))
  others = List.filled_by(30, _ => drawn_street(edit rng, "N|E|J|North|East|NE|NJ|Northeast|Mill"))
  readings = others
    .map(other => lexicon.reading(:street, words.words_of(other)))
    .filter(reading => reading != lexicon.reading(:street, own.street))
  expect (detail(own, others) is not none)
    == variants(own.street).any(variant => readings.has(lexicon.reading(:street, variant)))
}
