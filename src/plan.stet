// Spells all five names of every address.
//
// The addresses form a tree: towns, their streets, the buildings at each house number, their units
// and the recipients there. Two different addresses part at some branch, so they come out different
// if the names at every branch do. And a street is one node of the tree, so it has one spelling.
import ./address { Address }
import ./layout { Field }
import ./letters { Letters }
import ./lexicon { Lexicon }
import ./local_name { LocalName }
import ./neighbors { Name, Room, Round }
import ./problem { Problem }
import ./reading_key { ReadingKey }
import ./row { Row }
import ./rulebook { Rulebook }
import ./spellings { Spelling }
import ./words { fullness, spaced }

// An address, and how it's to be written. The lists have an item for each Field.
pub type Plan {
  pub readonly record: Size?,  // The address's position in the input, or none if it's a guess.
  address: read Address,
  readings: List<ReadingKey>,
  spellings: List<Spelling>,
  problem: Problem?,
}

pub type Proposal = planned(Row) | queued(Problem)

const outermost_first: [Field; 5] = [:town, :street, :building, :unit, :recipient]

pub fn Plan.new(lexicon: Lexicon, record: Size?, address: Address, take problem: Problem?) -> Plan {
  Plan {
    record,
    readings: Field.all.map(field => ReadingKey.of(lexicon, field, address.name(field))),
    spellings: Field.all.map(_ => Spelling {}),
    address,
    problem,
  }
}

pub fn Plan.for_guess(lexicon: Lexicon, address: Address) -> Plan {
  Plan.new(lexicon, record: none, address: address, problem: none)
}

// A guess or a queued address isn't spelled, but its names are still kept from its neighbors.
fn Plan.needs_spelling(self) -> Bool { @record is not none and @problem is none }

fn Plan.reading(self, field: Field) -> read ReadingKey { @readings[Int(field)] }

fn Plan.spelling(self, field: Field) -> read Spelling { @spellings[Int(field)] }

pub fn Plan.proposal(self, letters: Letters) -> Proposal {
  if @problem is some(problem) { :queued(problem) } else { :planned(@row(letters)) }
}

fn Plan.row(self, letters: Letters) -> Row {
  Row {
    recipient: @spelling(:recipient).text,
    building: @spelling(:building).text,
    unit: @spelling(:unit).text,
    street: spaced(letters.plain(@address.house_number), @spelling(:street).text),
    town: spaced(@spelling(:town).text, letters.plain(@address.postal_code)),
    spares: outermost_first.flat_map(field => @spelling(field).spares),
  }
}

// Gives each plan its spellings, or else a problem.
//
// The five names share the spare fields, so it takes three rounds. The first sets aside what each
// name can't do without. The second settles the clashes with as few more as it can, and so finds
// which addresses fit. The third follows the stages with the spare fields that are left. It can't
// lose an address, since what the second chose is still open to it.
pub fn spell_all(rules: Rulebook, edit plans: [Plan]) {
  order = plans.sorted_indexes((a, b) => a.path() < b.path())
  for street in order.chunks_by(
    at => (plans[at].reading(:town).text[..], plans[at].reading(:street).text[..])
  ) {
    queue_number_clashes(rules.letters, edit plans, street)
  }

  for round in [Round.each_alone, Round.fewest_spares] {
    for field in reverse outermost_first { spell_field(rules, edit plans, order, field, round) }
  }

  for field in outermost_first { spell_field(rules, edit plans, order, field, :by_stage) }
}

// A house number has no other spelling, so 12Ä is queued if its street has a 12AE.
fn queue_number_clashes(letters: Letters, edit plans: [Plan], street: [Int]) {
  accented = street.filter(at => {
    letters.plain(plans[at].address.house_number) != plans[at].address.house_number
  })

  if accented.is_empty() { return }

  var by_plain_form = Map<Text, List<Text>>()
  for at in street {
    number = plans[at].address.house_number
    by_plain_form.get_or_insert(letters.plain(number), []).push_unique(number)
  }

  for at in accented.filter(at => plans[at].needs_spelling()) {
    number = plans[at].address.house_number
    rival = by_plain_form[letters.plain(number)].first_where(other => other != number) else continue
    plans[at].problem = Problem {
      reason: :clash,
      detail: "the house number {number} would be taken for {rival} once letters are replaced",
    }
  }
}

fn Plan.path(self) -> [Str; 6] {
  [
    @reading(:town).text,
    @reading(:street).text,
    @address.house_number,
    @reading(:building).text,
    @reading(:unit).text,
    @reading(:recipient).text,
  ]
}

// The part of the path that's above this field's name.
fn Plan.branch(self, field: Field) -> [Str; 6] {
  depth = match field {
    :town => 0
    :street => 1
    :building => 3
    :unit => 4
    :recipient => 5
  }

  var path = @path()
  for at in depth..path.size { path[at] = "" }
  path
}

fn spell_field(rules: Rulebook, edit plans: [Plan], order: [Int], field: Field, round: Round) {
  for branch in order.chunks_by(at => plans[at].branch(field)) {
    groups = branch.chunks_by(at => plans[at].reading(field).text[..])
    active = groups.map(group => group.filter(at => plans[at].needs_spelling()))
    var names = List.filled_by(groups.size, at => Name {
      written: fullest(plans, groups[at], field),
      reading: plans[groups[at][0]].reading(field),
      rooms: active[at].map(member => plans[member].room(rules, field)),
      addresses: groups[at].size,
      by_hand: rules.hand_spellings.find(rules.lexicon, plans[groups[at][0]].address, field),
    })

    if field == :town { add_listed_towns(rules, edit names) }

    for at, outcomes in neighbors.spell(rules, field, names, round) {
      for member, outcome in outcomes {
        edit plan = plans[active[at][member]]
        match outcome {
          :spelled(spelling) => plan.spellings[Int(field)] = spelling
          :queued(problem) => {
            name = LocalName { field, town: plan.address.town, words: names[at].written }
            plan.problem = Problem { ..problem, blames: Frozen.of(name) }
          }
        }
      }
    }
  }
}

// A listed town keeps all of its names from the others, even if it has no address.
fn add_listed_towns(rules: Rulebook, edit names: List<Name>) {
  var positions = Map<ReadingKey, Int>()
  for at, name in names { positions[name.reading] = at }
  for alias, town in rules.towns {
    reading = ReadingKey.of(rules.lexicon, :town, town)
    at = positions.get_or_insert(reading, names.size)
    if at == names.size {
      by_hand = rules.hand_spellings.find(rules.lexicon, Address { town, postal_code: "" }, :town)
      names.push(Name { written: town, reading, rooms: [], by_hand })
    }

    names[at].aliases.push(ReadingKey.new(alias))
  }
}

// Shortening starts from the longest way in which any of the addresses writes the name.
fn fullest(plans: [Plan], group: [Int], field: Field) -> List<Text> {
  best =
    group.max_by(at => fullness(plans[at].address.name(field))) else panic("a group isn't empty")

  plans[best].address.name(field).list()
}

fn Plan.room(self, rules: Rulebook, field: Field) -> Room {
  number = match field {
    :street => @address.house_number[..]
    :town => @address.postal_code[..]
    :recipient | :building | :unit => ""
  }

  used_by_others = @spellings.sum(each_one => each_one.spares.size) - @spelling(field).spares.size
  Room {
    length: rules.layout.length(field),
    number_length: rules.letters.length(number),
    spares: rules.layout.spare_count - used_by_others,
  }
}
