// Fits a whole directory: splits each address, plans the spellings, and admits the rows.
import ./address { Address }
import ./directory { Directory, Entry, Refusal, passes_for }
import ./gazetteer { Gazetteer, path_of }
import ./guesses { Guess }
import ./plan { Plan, Proposal }
import ./problem { Problem }
import ./rulebook { Rulebook }
import ./splitting
import ./streets { Streets }

// An address as it was supplied.
pub data Record { id: Text, address: Text }

pub data Queued { record: Record, problem: Problem }

// Both are in the order of the input.
pub data Fitted { directory: Directory, queue: List<Queued> }

pub fn fit(rules: Rulebook, records: [Record]) -> Fitted {
  // No address is lost, and none is written twice.
  claim every id: Text {
    result.directory.entries.count(entry => entry.id == id)
        + result.queue.count(queued => queued.record.id == id)
      == records.count(record => record.id == id)
  }

  // The address that a row is checked against is the one that was supplied under its id.
  claim every entry in result.directory.entries { is_supplied(rules, records, entry) }
  claim every queued in result.queue { records.has(queued.record) }

  // And it's checked by the supplied rules.
  claim identical(result.directory.rules, rules)

  // An address of more than 500 characters is queued whole, as too long.
  claim every record in records {
    if record.address.char_count() > 500 {
      any queued in result.queue {
        queued.record == record and queued.problem.reason == :too_long
      }
    }
  }

  // No name is shortened into that of any other address, even one that's queued.
  claim every entry in result.directory.entries, record in records, other: Address {
    if may_stand_for(rules, record, other) {
      not passes_for(rules, entry, path_of(rules.lexicon, other))
    }
  }

  splits = split_all(rules, records)
  guessed = guess_all(rules, records, splits)
  proposals = propose(rules, splits, guessed)
  names = list_names(rules, splits, guessed)

  // Whatever a record may stand for is listed, either as its parts or as a guess.
  prove every at, record in records, other: Address {
    if may_stand_for(rules, record, other) { names.lists(rules, path_of(rules.lexicon, other)) }
  } by {
    prove if splits[at] is :parts(parts) { parts == other }

    // This is the other case. `guess_all` has gathered the guesses of each record that isn't split.
    prove if splits[at] is :unsplit(_) {
      any guess in guessed { guess.address == other }
    }
  }

  var directory = Directory.new(rules, names), queue = List<Queued>()
  for at, record in records {
    invariant every id: Text {
      directory.entries.count(entry => entry.id == id)
          + queue.count(queued => queued.record.id == id)
        == records[..at].count(done => done.id == id)
    }

    // An entry takes its id and its address from the same record, whatever row was proposed.
    invariant every entry in directory.entries { is_supplied(rules, records, entry) }

    match splits[at] {
      :unsplit(problem) => queue.push(Queued { record, problem })
      :parts(parts) => match proposals[at] {
        :queued(problem) => queue.push(Queued { record, problem })
        :planned(row) => directory.admit(Entry {
          id: record.id,
          address: parts,
          row,
        }) catch refusal {
          queue.push(Queued { record, problem: problem_for(refusal) })
        }
      }
    }
  }

  Fitted { directory, queue }
}

spec fn is_supplied(rules: Rulebook, records: [Record], entry: Entry) -> Bool {
  any record in records {
    record.id == entry.id and splits_into(rules, record, entry.address)
  }
}

spec fn splits_into(rules: Rulebook, record: Record, parts: Address) -> Bool {
  opaque
  splitting.split(rules, record.address) returns found and found == parts
}

// If the record can't be split, it may stand for any of its guesses.
spec fn may_stand_for(rules: Rulebook, record: Record, other: Address) -> Bool {
  if can_split(rules, record) {
    splits_into(rules, record, other)
  } else {
    is_guess(rules, record, other)
  }
}

spec fn can_split(rules: Rulebook, record: Record) -> Bool {
  opaque
  not (splitting.split(rules, record.address) fails _)
}

spec fn is_guess(rules: Rulebook, record: Record, other: Address) -> Bool {
  any guess in guesses.of(rules, record.address) { guess.address == other }
}

type Split = parts(Address) | unsplit(Problem)

fn split_all(rules: Rulebook, records: [Record]) -> List<Split> {
  claim result.size == records.size
  claim every at, split in result { (split is :parts(_)) == can_split(rules, records[at]) }
  claim every at, split in result {
    if split is :parts(parts) { splits_into(rules, records[at], parts) }
  }

  claim every at, split in result {
    if records[at].address.char_count() > 500 {
      split is :unsplit(Problem { reason: :too_long, .. })
    }
  }

  var splits = List<Split>()
  for record in records {
    parts = splitting.split(rules, record.address) catch problem {
      splits.push(:unsplit(problem))
      continue
    }

    splits.push(:parts(parts))
  }

  splits
}

// What the addresses that couldn't be split may stand for.
fn guess_all(rules: Rulebook, records: [Record], splits: [Split]) -> Set<Guess> {
  proved require splits.size == records.size
  claim every at, record in records, guess: Guess {
    if splits[at] is :unsplit(_) and guesses.of(rules, record.address).has(guess) {
      result.has(guess)
    }
  }

  var guessed = Set<Guess>()
  for at, record in records {
    if splits[at] is :unsplit(_) { guessed.extend(guesses.of(rules, record.address)) }
  }

  guessed
}

fn list_names(rules: Rulebook, splits: [Split], guessed: Set<Guess>) -> Gazetteer {
  claim every split in splits {
    if split is :parts(parts) { result.lists(rules, path_of(rules.lexicon, parts)) }
  }

  claim every guess in guessed { result.lists(rules, path_of(rules.lexicon, guess.address)) }

  var names = Gazetteer.new()
  for at, split in splits {
    invariant every done in splits[..at] {
      if done is :parts(parts) { names.lists(rules, path_of(rules.lexicon, parts)) }
    }

    if split is :parts(parts) { names.add(rules, path_of(rules.lexicon, parts)) }
  }

  for guess in guessed {
    invariant every done in guessed {
      _rest.has(done) or names.lists(rules, path_of(rules.lexicon, done.address))
    }

    names.add(rules, path_of(rules.lexicon, guess.address))
  }

  names
}

// Returns a proposal for each address that was split, by its position. Nothing here is proved,
// since each row is checked.
fn propose(rules: Rulebook, splits: [Split], guessed: Set<Guess>) -> Map<Size, Proposal> {
  known = list_streets(rules, splits, guessed)
  var plans = List<Plan>()
  for at, split in splits {
    if split is :parts(parts) {
      plans.push(Plan.new(rules.lexicon, at, parts, known.doubt(rules, parts)))
    }
  }

  for guess in guessed { plans.push(Plan.for_guess(rules.lexicon, guess.address)) }

  plan.spell_all(rules, edit plans)

  var proposals = Map<Size, Proposal>()
  for planned in take plans {
    if planned.record is some(at) { proposals[at] = planned.proposal(rules.letters) }
  }

  proposals
}

fn list_streets(rules: Rulebook, splits: [Split], guessed: Set<Guess>) -> Streets {
  var known = Streets.new()
  for split in splits {
    if split is :parts(parts) { known.add(rules.lexicon, parts) }
  }

  for guess in guessed {
    known.add(rules.lexicon, guess.address, guess.is_initial_in_doubt)
  }

  known
}

fn problem_for(refusal: Refusal) -> Problem {
  match refusal {
    // The plan keeps names apart, but a name that was typed oddly might still run into its number.
    :same_as(id) => Problem { reason: :clash, detail: "it would look the same as {id}" }
    else => panic("a plan broke a rule: {refusal}")
  }
}
