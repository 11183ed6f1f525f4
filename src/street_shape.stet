// The shape of a street: where its street word is, whether it has a number or letter of its own,
// and where a house number ends before it. This is part of the lexicon because a street's shape and
// its reading depend on each other.
part of lexicon

// A street's own street word is its last, as in HILL ROAD. BROADWAY has none.
pub type StreetShape { pub readonly street_word_at: Size? }

// `street` may still have its house number and other words before it.
pub fn Lexicon.street_shape(self, street: [Text]) -> StreetShape {
  StreetShape { street_word_at: street.find_last_where(word => @marks(:street, word)) }
}

// The word just before the street word belongs to the street's name, whatever it looks like. That
// goes for 42 STREET, K STREET and MANOR HOUSE LANE.
pub fn StreetShape.is_just_before_street_word(self, at: Int) -> Bool { @street_word_at == at + 1 }

// Whether a name and then the street word follow this word, so the street could start after it.
pub fn StreetShape.has_street_after(self, at: Int) -> Bool {
  @street_word_at is some(position) and at + 1 < position
}

// True of AVENUE OF THE AMERICAS.
pub fn StreetShape.has_street_word_first(self) -> Bool { @street_word_at == 0 }

// Whether the street may end in a number of its own, as COUNTY ROAD 12 does. This lets an address
// through, so it goes by the reading: an abbreviation only counts if that's its clear meaning.
pub fn Lexicon.is_numbered_street(self, street: [Text]) -> Bool {
  @reading(:street, street).any(word => @numbered_street_words.has(word))
}

// Unlike `is_numbered_street`, this counts a word as it's typed and by any of its meanings. It
// helps to make the reading, so it can't go by that, and it only keeps a letter from being spelled
// out.
fn Lexicon.may_be_numbered_street_word(self, word: Str) -> Bool {
  @numbered_street_words.has(word)
    or @full_words(:street, word).any(full => @numbered_street_words.has(full))
}

// Where a street that may be numbered has its number or letter. That's the 12 of COUNTY ROAD 12 E.
fn Lexicon.own_number_at(self, street: [Text], shape: StreetShape) -> Int? {
  numbered_at = try street.find_last_where(word => @may_be_numbered_street_word(word))
  start = max(numbered_at, shape.street_word_at else 0) + 1
  start + try street[start..].find_where(word => is_label(word))
}

// A letter is the street's own name in E STREET, AVENUE N and COUNTY ROAD E, but not in
// N MAIN STREET or HIGH STREET E.
fn Lexicon.is_own_letter(self, street: [Text], at: Int) -> Bool {
  if not is_letter(street[at]) { return false }
  shape = @street_shape(street)
  (street.size == 1 and shape.street_word_at is none)
    or shape.is_just_before_street_word(at)
    or (shape.has_street_word_first() and at == 1)
    or @own_number_at(street, shape) == at
}

// A house number can be several words, as in 12 1/2, 12 & 14 or 12 A. Returns where it ends, if its
// first word stands just before `rest_at`.
pub fn Lexicon.house_number_end(self, piece: [Text], shape: StreetShape, rest_at: Int) -> Int {
  var end = rest_at
  loop {
    match piece[end..] {
      [fraction, ..] if is_number(fraction) and fraction.has('/') => end += 1
      [joiner, other, ..] if is_joiner(joiner) and is_number(other) => end += 2
      [letter, _, ..] if is_letter(letter) => {
        is_in_name = shape.is_just_before_street_word(end) or @is_abbreviation(:street, letter)
        return if is_in_name { end } else { end + 1 }
      }
      else => return end
    }
  }
}

// How much a street's start looks like a house number, or like the rest of one. An address is
// queued if its street's start `is_doubtful`, shortening mustn't give one that `runs_into_number`,
// and a hand spelling's has to be clear.
pub table StreetStart | runs_into_number: Bool | is_doubtful: Bool {
  clear               | false                  | false  // MILL ROAD, N MILL ROAD, K STREET
  number_or_name      | true                   | false  // 42 STREET, B MILL ROAD
  number              | true                   | true   // 14 MILL ROAD, & 14 MILL ROAD
  fragment            | false                  | true   // ½ MILL ROAD, A-B MILL ROAD
  lone_fragment       | false                  | false  // M, with nothing after it
}

pub fn Lexicon.street_start(self, street: [Text]) -> StreetStart {
  first = street.first() else return :clear
  if not is_number_part(first) { return :clear }
  if street.size == 1 {
    return if is_number(first) { :number_or_name } else { :lone_fragment }
  }

  shape = @street_shape(street)
  runs_into_number = is_number(first) or @house_number_end(street, shape, rest_at: 0) > 0
  may_be_name = is_letter(first) or shape.is_just_before_street_word(0)
  match (runs_into_number, may_be_name) {
    (true, true) => :number_or_name
    (true, false) => :number
    (false, true) => :clear
    (false, false) => :fragment
  }
}
