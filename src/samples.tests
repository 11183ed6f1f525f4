// What several modules' tests share.
import ./rulebook { Rulebook }
import ./sheets

pub const example_rules: Str = embed "../example/rules.txt"

// `rows` is a file of hand spellings, without its header.
pub fn with_spellings(rules: Rulebook, rows: Str) -> Rulebook {
  Rulebook {
    ..rules,
    hand_spellings: sheets.read_spellings(rules, "field,town,name,spelling\n{rows}"),
  }
}
