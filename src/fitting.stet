// Fits a whole directory: splits each address, plans the spellings, and admits the rows.
import ./address
import ./directory { Directory, Entry, Point, Refusal, Row }
import ./lexicon { Lexicon }
import ./plan { Plan }
import ./problem { Problem }
import ./rulebook { Rulebook }
import ./words { spaced }

// An address as it was supplied.
pub data Record { id: Text, address: Text }

pub data Queued { record: Record, problem: Problem }

// Both are in the order of the input.
pub data Fitted { directory: Directory, queue: List<Queued> }

pub fn fit(rules: Rulebook, records: [Record]) -> Fitted {
  // No address is lost, and none is written twice.
  claim every id: Text {
    result.directory.entries.count(entry => entry.id == id)
        + result.queue.count(queued => queued.record.id == id)
      == records.count(record => record.id == id)
  }

  claim result.directory.layout == rules.layout

  var directory = Directory.new(rules.layout), queue = List<Queued>()
  proposals = propose(rules, records)
  for at, record in records {
    invariant every id: Text {
      directory.entries.count(entry => entry.id == id)
          + queue.count(queued => queued.record.id == id)
        == records[..at].count(done => done.id == id)
    }

    match proposals[at] {
      :queued(problem) => queue.push(Queued { record, problem })
      :planned(planned) => directory.admit(
        entry_for(rules.lexicon, record.id, planned)
      ) catch refusal {
        queue.push(Queued { record, problem: problem_for(refusal) })
      }
    }
  }

  Fitted { directory, queue }
}

type Proposal = planned(Plan) | queued(Problem)

// Returns a proposal for each record.
fn propose(rules: Rulebook, records: [Record]) -> List<Proposal> {
  var plans = List<Plan>(), unsplit = Map<Int, Problem>()
  for at, record in records {
    parts = address.split(rules, record.address) catch problem {
      unsplit[at] = problem
      continue
    }

    plans.push(Plan.new(rules.lexicon, parts))
  }

  plan.spell_all(rules, edit plans)

  plans.reverse()
  List.filled_by(records.size, at => {
    if unsplit.get(at) is some(problem) { return Proposal.queued(problem) }
    planned = plans.pop() else panic("each address that was split has a plan")
    if planned.problem is some(problem) {
      Proposal.queued(problem)
    } else {
      Proposal.planned(planned)
    }
  })
}

fn problem_for(refusal: Refusal) -> Problem {
  match refusal {
    // The plan keeps names apart, but a name can still run into its number. Number 7 on THE B MILL
    // ROAD, without THE, looks like number 7 B on MILL ROAD.
    :same_as(id) => Problem { reason: :clash, detail: "it would look the same as {id}" }
    :too_long | :number_shortened | :street_respelled => panic("a plan broke a rule: {refusal}")
  }
}

fn entry_for(lexicon: Lexicon, id: Str, planned: Plan) -> Entry {
  parts = planned.address
  Entry {
    id,
    recipient: planned.reading(:recipient),
    point: Point {
      building: planned.reading(:building),
      unit: planned.reading(:unit),
      house_number: parts.house_number,
      street: planned.reading(:street),
      town: planned.reading(:town),
      postal_code: parts.postal_code,
    },
    unit_numbers: parts.unit.filter(word => lexicon.is_fixed(:unit, word)),
    row: Row {
      recipient: planned.spelling(:recipient).text,
      building: planned.spelling(:building).text,
      unit: planned.spelling(:unit).text,
      street: spaced(parts.house_number, planned.spelling(:street).text),
      town: spaced(planned.spelling(:town).text, parts.postal_code),
      spares: plan.outermost_first.flat_map(field => planned.spelling(field).spares),
    },
  }
}
