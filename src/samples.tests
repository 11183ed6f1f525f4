// What several modules' tests share.
import ./fitting { Record }
import ./layout { Layout }
import ./row { Row }
import ./rulebook { Rulebook }
import ./sheets

pub const whole_example: Str = embed "../example/rules.txt"

// The example without its last section, so that a test lists its own letters, or none.
pub const example_rules: Text = whole_example.cut_text("[letters]").0

// `rows` is a file of hand spellings, without its header.
pub fn with_spellings(rules: Rulebook, rows: Str) -> Rulebook {
  Rulebook {
    ..rules,
    hand_spellings: sheets.read_spellings(rules, "field,town,name,spelling\n{rows}"),
  }
}

pub const roomy = Layout { recipient: 30, building: 30, unit: 30, street: 30, town: 30, spare: 12 }

// Shows each address's fields that aren't empty, or why it's queued.
pub fn fitted(
  layout: Layout,
  addresses: [Str],
  more_rules: Str = "",
  by_hand: Str = "",
) -> List<Text> {
  rules = with_spellings(Rulebook { ..rulebook.parse(example_rules + more_rules), layout }, by_hand)
  records = List.filled_by(addresses.size, at => Record { id: "{at}", address: addresses[at] })
  output = fitting.fit(rules, records)
  records.map(record => {
    if output.directory.entries.first_where(entry => entry.id == record.id) is some(entry) {
      Row { recipient, building, unit, street, town, spares } = entry.row
      fields: List<Text> = [recipient, building, unit, street, town]
      return (fields + spares).filter(field => not field.is_empty()).join("|")
    }

    queued = output.queue.first_where(other => other.record == record) else panic("it's lost")
    "{queued.problem.reason.name}: {queued.problem.detail}"
  })
}

// How `fitted` shows a street whose lone letters may make it another.
pub fn may_be(typed: Str, other: Str) -> Text {
  "unclear: the street \"{typed}\" may be \"{other}\""
}

// How `fitted` shows a hand spelling that clashes.
pub fn taken_for(field: Str, name: Str, spelling: Str, rival: Str) -> Text {
  "clash: the {field} \"{name}\", spelled \"{spelling}\" by hand, would be taken for \"{rival}\""
}
