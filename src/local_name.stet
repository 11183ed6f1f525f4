// What a hand spelling covers, and what the queue blames for an address.
import ./layout { Field }
import ./lexicon { Lexicon }
import ./words { Words }

// A name in one field of one town's addresses. `town` is the town's official name.
pub data LocalName { field: Field, town: Words, words: Words }

// Two names are the same name if this is the same for both.
pub fn LocalName.reading(self, lexicon: Lexicon) -> LocalName {
  LocalName { field: @field, town: @town, words: lexicon.reading(@field, @words) }
}
