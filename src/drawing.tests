// What the tests that draw their inputs share.
import random

pub fn one_of(edit rng: random.Rng, choices: [Text]) -> Text { choices[rng.below(choices.size)] }

// The choices have bars between them, as in "Road|Rd". One may be empty.
pub fn pick(edit rng: random.Rng, choices: Str) -> Text {
  one_of(edit rng, choices.split('|').map(choice => copy choice))
}

// Picks each word of a phrase such as "North|N + Road|Rd".
pub fn pick_each_word(edit rng: random.Rng, phrase: Str) -> Text {
  phrase.split_text(" + ").map(choices => pick(edit rng, choices)).join(" ")
}
