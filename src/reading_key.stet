// A name's reading, in the one shape that it has while spellings are planned.
import ./layout { Field }
import ./letters { Letters }
import ./lexicon { Lexicon }
import ./words { Words }

// The words are joined by spaces, since each reading is copied, hashed and sorted many times. With
// a list of words, a run did up to a fifth more work. No word has a space, so nothing is lost.
pub type ReadingKey { pub readonly text: Text }

pub fn ReadingKey.new(reading: [Text]) -> ReadingKey { ReadingKey { text: reading.join(" ") } }

pub fn ReadingKey.of(lexicon: Lexicon, field: Field, name: [Text]) -> ReadingKey {
  ReadingKey.new(lexicon.reading(field, name))
}

pub fn ReadingKey.plain(self, letters: Letters) -> ReadingKey {
  ReadingKey { text: letters.plain(@text) }
}

// Only the search for look-alikes needs the words again, and most names never reach it.
pub fn ReadingKey.words(self) -> Words { @text.words().map(word => copy word) }
