# Notes

## Rules that must always hold
1. No field is longer than the equipment allows.
2. A house number, a unit number or a postal code is never shortened. Nor is a number in a name, as
   in 4 Rose Court or PO Box 123.
3. Two different delivery points never come out identical, even without their recipients, and nor do
   two recipients at one point. A delivery point is the building, unit, house number, street, town
   and postal code.
4. A street is spelled the same way in every accepted address within its town, even if its initial
   is taken for the house number's letter.
5. No address is lost: each is either in the fitted directory or in the queue, once.
6. A name with a hand spelling comes out in exactly that spelling, or its address is queued. In any
   other name, a word is only ever changed to an approved abbreviation, or back from one, and only
   an optional word is removed. The other rules hold whatever the hand spellings say.
7. A name is never shortened into the name of its neighbor, as Old Mill Road into Mill Road, even if
   that neighbor is in the queue. Nor does it lose a word and become an abbreviation of that name,
   as Old North Road would as N ROAD beside North Road. Every listed name of a town counts.
8. No letter that's listed in [letters] appears in a field of the fitted directory. Replacing one
   isn't a change under rules 2 and 6, and the other rules hold of the text once it's replaced.
9. Writing a street word as its listed abbreviation never moves a house number into the recipient.

## Other rules
These are the rules that neither SPEC.md nor README.md gives.

The fields:
- The house number begins the street field, and the postal code ends the town field.
- Everything is written in capitals, and lengths count Unicode characters.
- Any of the five fields can continue in a spare field. Its tag ends in a colon, so the equipment
  has to accept one.
- A missing or repeated id, or broken CSV, refuses the whole file of addresses. The same address
  under two ids is accepted twice, with the same fields.

Words and punctuation:
- Commas, semicolons and line breaks separate parts. Without them, only a unit or a house number
  does, so `Ann Lee Rose House 12 High St` is for a building called ANN LEE ROSE HOUSE.
- Full stops, colons, apostrophes, quotes, brackets and hyphens between words are dropped.
  Punctuation inside a number is kept, as in `Flat A.2`, and so is a hyphen after a first letter or
  before a last one, as in A-B. Initials with no space between them are one word, so P.O. is PO, but
  P. O. is two.
- In a street's name, a one-letter abbreviation with a full stop and then a number is read as if a
  space followed the stop, so W.42nd Street is W 42nd Street. That isn't done where it may be the
  house number, as in `Ann, E.12 High Street`.

Finding the town:
- An address has to end with a listed town, and then a postal code if the rules have patterns for
  one. A district, county or state has to be part of one of the town's listed names. The longest
  town that fits is taken, but `High St W Ham` is queued if both Ham and West Ham are listed.
- A town may be typed with commas, with or without one before it. But if it has none before it, and
  the words after one of its commas are a listed town too, it has to be listed with that comma. So
  `1 High St West, Ham` is in Ham, and `1 High St, West, Ham` is in West Ham.

Finding the street and the house number:
- The street is the last part before the town, apart from units. It needs a house number before its
  name, or else a street word and a line of its own.
- Unlisted words after its street word send it to the queue, apart from a numbered street's number
  or letter. If the street word comes first, as in Avenue of the Americas, the rest is its name,
  which only a numbered street's number can end.
- A street that may begin with a building is queued, as in `12 Rose House High St`. `12 Manor House
  Lane` and `12 Tower Bridge Road` are fine. To accept `12 Old Tower Bridge Road`, list Tower as a
  street word too.
- A house number may be `12 A`, `12 1/2` or `12 & 14`, and a unit's `4 B` or `1 & 2`. If what
  follows may be more of the number, as in `12 ½ High St` or `Flat 4 B Rose House`, the address is
  queued.
- If the street has no house number, the address is queued where another part may have it:
  - if the part before the street, apart from units, ends in a number, as in
    `Rose House 12, High St`. A building word with just a number is fine there, as in `Block 12`;
  - or if a part that would be the recipient has a number and then a street word, as in
    `Ann Lee 12 High Street, Mill Hill`. That's fine in a part that ends in a recipient word, as
    `21 Mill Street Ltd` does.

Finding the recipient, the building and the unit:
- A part that ends in a building word is a building, unless it has a recipient word. A part that no
  list explains is the recipient if it comes first and doesn't begin with a number, and otherwise a
  building.
- An abbreviation of a street word, such as Dr, doesn't count as a recipient word after a number or
  at the end of a name. If nothing else makes that part the recipient, the address is queued.
- A unit word, or an abbreviation of one that isn't a lone letter, is read as if a space followed it
  where it's joined to a number, directly or by a hyphen, colon or bracket: `Apt4`, `Flat-2`,
  `Flat:2`, `Apt(4)`. So is one that's joined by such a mark to a lone letter, as in `Flat-B`, and
  `2nd-Floor` is 2nd Floor. That isn't done in a postal code.
- An address is queued if such a word is in a part that would be its recipient or building, as in
  `Flat GF 25 Mill Lane`.
- Neither of those two rules applies to a part that ends in a recipient or building word, as
  `Unit4 Ltd`, `Ground Force Ltd` and `Pump Room Cottage` do.
- An address is queued if a recipient or building of one word is followed by a unit in the same
  part, as in `First Floor Flat 3`.

When two names are the same:
- They're the same if they differ only in case, dropped punctuation and approved abbreviations.
  Optional words count, so The Avenue isn't Avenue. So do accents, and recipients' abbreviations.
- A town is known by its name alone, whatever its postal codes.
- An abbreviation with several meanings is read by its position: ST is Saint at the start of a name,
  and Street at its end or where the street has no other street word. So Mount St John is queued,
  for the JOHN after its street word. If the position doesn't settle it, the address is queued.
- A letter is the street's name, and not an abbreviation, if it's just before the street word,
  follows a street word that comes first, or is a numbered street's letter. That goes for E Street,
  Avenue N and County Road E, and for N Broadway if Broadway is a street word. But High Street E and
  County Road 12 E both end in East.
- An address is queued if its street is typed with lone letters that give another street of its town
  when they're spelled out or run together with each other: N Road beside North Road, or J. F.
  Kennedy Road beside J.F. Kennedy Road. A letter between the house number and the street counts as
  one of them. The other street may be queued, or only guessed, and may have fewer addresses.
- The address that shows a house number's letter to be an initial may be in the queue. If it can't
  be split, it only counts where the initial starts a line, and the line before isn't just a number.
- `15 C S Lewis Rd` is queued if its town has South Lewis Road typed with SOUTH, even if SOUTH would
  be shortened to S again. It's also queued if that street has a hand spelling that doesn't start
  with S.

Shortening a name that has no hand spelling:
- It starts from the longest way in which the directory writes a name, and from a town's first
  listed name. An abbreviation that every address uses isn't spelled out.
- A word with a digit, a single letter, and any word of a unit that isn't a unit word are never
  changed, except that a street's 1ST or N may be spelled out if it's a listed abbreviation.
  No word is cut in two, and a removal never leaves just ROAD or HOUSE.
- A street is never shortened so that its start looks like part of a house number, before or after
  its letters are replaced. 7 The B Mill Rd would as 7 B MILL RD, and `Östra = Ö` would give
  7 O MILL RD.
- Two shortened names only have to differ in their text, once clear abbreviations are spelled out.
  So Old North Road may be N ROAD while Royal North Road is NORTH RD, and WILKINSON ENG CO may stand
  beside WILKINSON ENGLAND CO.
- If two names can only be shortened to the same text, the one with more addresses is accepted, and
  at a tie the first in alphabetical order. The other is queued.

Choosing among spellings:
- A town is spelled one way everywhere, and a building one way at its house number. A street even
  breaks into a spare field at the same word in every address.
- The spelling that suits the most of a name's addresses wins, even if it comes from a later stage,
  and so does the place where a hand spelling breaks. The addresses that it doesn't suit are queued.
- A spare field that isn't needed elsewhere goes to the town first, and then to the street,
  building, unit and recipient.
- Clashes are settled one field at a time, among the 16 best spellings of each length. So in a
  crowded directory a person may find a fit that the program missed.
- Spellings depend on the whole directory, so adding an address can change its neighbors' rows.
  Load the whole of fitted.csv each time.

The names that a queued address keeps from its neighbors:
- One that was split keeps all its names.
- One that can't be split is taken to be in the last listed town that it names, whatever its postal
  code. If what comes before that is clear, it keeps all its names. Otherwise it keeps only streets:
  each run of up to 8 words that follows a number or has a street word, unless it follows an
  optional word.

Listed letters:
- They're replaced in house numbers, unit numbers, postal codes and abbreviations too.
- A letter may have marks that Unicode has no single character for, as Ẹ́ has. If only Ẹ is listed,
  its replacement stands for the whole of Ẹ́.
- A line for a letter whose capital is already plain, such as ı or ﬁ, changes nothing, as for ß. But
  ß and ẞ are one letter, and its line does replace a typed ẞ.
- A row is read by the plain forms of the word lists. An abbreviation that has had a letter replaced
  isn't a clear one, since the CHAT of `Château = Chât` may be a word of its own.
- A name is kept from its neighbors in its plain form, so Old Mueller Road can't be MUELLER RD
  beside Müller Road.
- If neighbors have the same plain name, it goes to the one that's typed that way. Otherwise it goes
  to the one with more addresses, queued or not, and at a tie to the first in alphabetical order.
  The others have to lose an optional word or be spelled otherwise by hand, or they're queued as
  `clash`. An abbreviation isn't enough.
- If house numbers on one street have the same plain form, each that has a listed letter is queued
  as `clash`, so both 1É and 1È are.
- A street that's typed or hand-spelled with a first letter that looks like the house number's, once
  it's replaced, is accepted unless its row would look the same as another. Then the later of the
  two is queued.

Hand spellings:
- A spelling that's nothing but dropped punctuation counts as blank, and two that differ only in
  case or dropped punctuation are an exact repeat. A town's row isn't checked for its `name`.
- The words that have to stay are those of the name as its row gives it, or of a town's first listed
  name. So a row for 1st Avenue has to keep 1ST, and one for First Avenue needn't. Words may be
  added.
- A unit's row for `Flat-2` covers Flat 2, and only in such a row is the spelling spaced in the same
  way. So `Apt2` is APT 2 there, but is refused in a row for Flat 2, as it changes the 2.
- A street's spelling looks like part of a house number if it starts as `2 Mill Rd`, `B Mill Rd` or
  `½ Mill Rd` does, or is just one letter. `N Mill Rd` is fine if N is a listed abbreviation, and so
  is `K St`. A street whose name already starts like that may keep its start, as 42 ST does.
- It can be read as a neighbor's name by any meaning of its abbreviations, even if it has lost no
  word. So N RD clashes beside North Road. Its lone letters aren't run together.
- One that's still the same name as its own, as MILL RD is for Mill Road, never clashes, unless that
  name's plain form has gone to a neighbor.
- A neighbor's hand spelling counts even if all its addresses are queued, and a listed town's even
  if it has none. A spelling that clashes isn't kept from the other neighbors there.
- An address that has no room for a spelling is `too_long`, even if that spelling also clashes.

The worksheet:
- The queue blames one name for an address, so a second that doesn't fit only shows in a later run.
  It blames none for an address of more than 500 characters, one whose house number clashes, or one
  that "would look the same as" another.
- Names and spellings are in capitals, and a town's row has the town as its name. A name with no
  hand spelling is written in the longest way that the queue has it.
- Alphabetical order is that of Unicode, so É comes after Z.
