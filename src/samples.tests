// What several modules' tests share.

pub const example_rules: Str = embed "../example/rules.txt"
