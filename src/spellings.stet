// Lists the ways in which one name can be written in its field and the spare fields.
import ./layout { Field, Layout }
import ./letters { Letters }
import ./lexicon { Change, Lexicon }
import ./reading_key { ReadingKey }
import ./rulebook { Rulebook }
import ./words { Words, spaced }

// `text` goes in the name's own field. Each of `spares` begins with that field's tag. Their
// listed letters are replaced already.
pub data Spelling { text: Text = "", spares: List<Text> = [] }

// What was done to a name's words. `rank` adds up the ranks of those changes.
pub data Cost { removed: Int = 0, abbreviated: Int = 0, rank: Int = 0 }

// `reading` is the name that someone who saw this spelling would take it for.
pub data Candidate { spelling: Spelling, reading: ReadingKey, cost: Cost = Cost {} }

// `text` still has its listed letters, and `length` is what it takes once they're replaced.
type Draft { text: Text, length: Int, cost: Cost }

// A name with n words that can change has 2^n drafts or more, so only the best of each length are
// kept. The shortest is always among them, so this can't make a name too long. At worst it leaves
// fewer ways around a clash.
const drafts_per_length = 16

// Sorts by the spec's stages: abbreviations come before a spare field, and a spare field before the
// removal of a word. Each stage does no more than it has to.
pub fn Candidate.stage_order(self) -> (Int, Int, Int, Int, Int) {
  (@cost.removed, @spelling.spares.size, @cost.abbreviated, @cost.rank, -@spelling.text.size)
}

pub fn candidates(rules: Rulebook, field: Field, name: [Text]) -> List<Candidate> {
  var found = List<Candidate>()
  for draft in drafts(rules, field, name) {
    kept: Words = draft.text.words().map(word => copy word)
    if draft.cost.removed > 0 and not is_still_a_name(rules.lexicon, field, kept) { continue }

    if field == :street and spoils_street_start(rules, name, kept) { continue }

    found.append(placements(rules, field, kept, draft.cost))
  }

  found
}

// The ways to share just these words between the name's field and the spare fields.
pub fn placements(
  rules: Rulebook,
  field: Field,
  kept: [Text],
  cost: Cost = Cost {},
) -> List<Candidate> {
  plain = rules.letters.plain_words(kept)
  reading = ReadingKey.of(rules.plain_lexicon, field, plain)
  var found = List<Candidate>()
  for count in 0..=plain.size {
    text = plain[..count].join(" ")
    if text.char_count() > rules.layout.length(field) { break }
    spares = fill_spares(rules.layout, field, plain[count..]) else continue
    found.push(Candidate { spelling: Spelling { text, spares }, reading, cost })
  }

  found
}

// Number 7 on THE B MILL ROAD, without THE, would look like number 7 B on MILL ROAD. So would an
// abbreviation such as Ö, once it's written as an O that isn't one.
fn spoils_street_start(rules: Rulebook, name: [Text], kept: [Text]) -> Bool {
  Rulebook { lexicon, letters, .. } = rules
  (lexicon.street_start(kept).runs_into_number and not lexicon.street_start(name).runs_into_number)
    or (not letters.replacements.is_empty()
      and lexicon.street_start(letters.plain_words(kept)).runs_into_number
      and not lexicon.street_start(letters.plain_words(name)).runs_into_number)
}

// NEW ROAD can't be just ROAD, even if NEW is optional.
fn is_still_a_name(lexicon: Lexicon, field: Field, kept: [Text]) -> Bool {
  kept.any(word => field == :unit or not lexicon.marks(field, word))
}

fn drafts(rules: Rulebook, field: Field, name: [Text]) -> List<Draft> {
  Rulebook { lexicon, layout, letters, .. } = rules
  room = i128(layout.length(field)) + i128(layout.spare) * i128(layout.spare_count)
  reading = lexicon.reading(field, name)
  var so_far: List<Draft> = [Draft { text: "", length: 0, cost: Cost {} }]
  for at, word in name {
    changes = lexicon.changes(letters, field, word, reading[at])
    var next = List<Draft>()
    for draft in so_far {
      next.push(Draft.new(letters, spaced(draft.text, word), draft.cost))
      for change in changes { next.push(draft.with_change(letters, change)) }
    }

    next.retain(draft => draft.length <= room)
    so_far = best_of_each_length(next)
  }

  so_far
}

fn Draft.new(letters: Letters, take text: Text, cost: Cost) -> Draft {
  Draft { length: letters.length(text), text, cost }
}

fn Draft.with_change(self, letters: Letters, change: Change) -> Draft {
  var cost = Cost { ..@cost, rank: @cost.rank + change.rank }
  if change.text.is_empty() { cost.removed += 1 } else { cost.abbreviated += 1 }
  Draft.new(letters, spaced(@text, change.text), cost)
}

fn best_of_each_length(take all: List<Draft>) -> List<Draft> {
  all.sort_by(draft => (draft.cost.removed, draft.cost.abbreviated, draft.cost.rank))
  var best = List<Draft>(), seen = Set<Text>(), counts = Map<Int, Int>()
  for draft in take all {
    edit count = counts.get_or_insert(draft.length, 0)
    if count < drafts_per_length and seen.add(draft.text) {
      count += 1
      best.push(draft)
    }
  }

  best
}

// Returns none if the words don't fit. A word is never cut in two.
fn fill_spares(layout: Layout, field: Field, rest: [Text]) -> List<Text>? {
  var spares = List<Text>()
  for word in rest {
    if spares.last() is some(last) and last.char_count() + 1 + word.char_count() <= layout.spare {
      spares[spares.size - 1].add(" {word}")
      continue
    }

    spare = "{field.tag}{word}"
    if spares.size == layout.spare_count or spare.char_count() > layout.spare { return none }
    spares.push(spare)
  }

  spares
}
