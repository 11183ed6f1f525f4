// What several modules' tests share.
import ./rulebook { Rulebook }
import ./sheets

pub const whole_example: Str = embed "../example/rules.txt"

// The example without its last section, so that a test lists its own letters, or none.
pub const example_rules: Text = whole_example.cut_text("[letters]").0

// `rows` is a file of hand spellings, without its header.
pub fn with_spellings(rules: Rulebook, rows: Str) -> Rulebook {
  Rulebook {
    ..rules,
    hand_spellings: sheets.read_spellings(rules, "field,town,name,spelling\n{rows}"),
  }
}
