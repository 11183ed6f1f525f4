# Notes

## Open questions
- **Is `15 C S Lewis Rd` queued beside South Lewis Road, if SOUTH would be shortened to S again?**
  It is. The S would come out as it was typed, but the row would be that of 15 C South Lewis Road.
- **Is `1 High St, West, Ham` in West Ham, which isn't listed with that comma?** It is, since the
  town has a comma before it too. Otherwise WEST would be left over, and the address queued.

## Rules that must always hold
1. No field is longer than the equipment allows.
2. A house number, a unit number or a postal code is never shortened. Nor is a number in a name, as
   in 4 Rose Court or PO Box 123.
3. Two different delivery points never come out identical, and nor do two recipients at one point.
4. A street is spelled the same way in every accepted address within its town.
5. No address is lost: each is either in the fitted directory or in the queue, once.
6. In a name with no hand spelling, a word is only ever changed to an approved abbreviation, or back
   from one, and only an optional word is removed.
7. A name is never shortened into the name of its neighbor, as Old Mill Road into Mill Road, even if
   that neighbor is in the queue. Nor does it lose a word and become an abbreviation of that name,
   as Old North Road would as N ROAD beside North Road.
8. A name with a hand spelling comes out in exactly that spelling, or its address is queued. The
   other rules hold whatever the spellings say.
9. No letter that's listed in [letters] appears in a field of the fitted directory. Replacing one
   isn't a change under rules 2, 6 and 8, and the other rules hold of the text once it's replaced.
10. Writing a street word as its listed abbreviation never moves a house number into the recipient.
11. A street with an initial has one spelling in its town, even if that letter is taken for the house
    number's.

## Other rules
The fields:
- The house number begins the street field, and the postal code ends the town field.
- A spare field is an extra one that any of the five can continue in. Its text begins with a tag,
  such as `S:` for the street, so the equipment has to accept a colon.
- Lengths count Unicode characters, once the listed letters are replaced. Other accents are kept,
  and everything is written in capitals.
- A delivery point is the building, unit, house number, street, town and postal code. The recipient
  isn't part of it, so two points have to differ even without their recipients.

Reading an address:
- The house number comes before the street's name.
- One of more than 500 characters, counting spaces and punctuation, is queued whole as `too_long`.
  It isn't read, so it keeps no names from its neighbors.
- It has to end with a listed town, and then a postal code if the rules have patterns for one. A
  district, county or state has to be part of one of the town's listed names. The longest town
  that fits is taken, but `High St W Ham` is queued if both Ham and West Ham are listed.
- A town may be typed with commas, with or without one before it. But if it has none before it, and
  the words after one of its commas are a listed town too, it has to be listed with that comma. So
  `1 High St West, Ham` is in Ham, and `1 High St, West, Ham` is in West Ham.
- Commas, semicolons and line breaks separate parts. Without them, only a unit or a house number
  does, so `Ann Lee Rose House 12 High St` is for a building called ANN LEE ROSE HOUSE.
  README.md lists the other guesses at an address without commas.
- The street is the last part before the town, apart from units. It needs a house number, or else a
  street word and a line of its own. Unlisted words after its street word send it to the queue,
  apart from a numbered street's number or letter. If the street word comes first, as in Avenue of
  the Americas, the rest is its name, which only a numbered street's number can end.
- If the street has no house number and the part before it, apart from units, ends in a number, as
  in `Rose House 12, High St`, the address is queued. A building word with just a number is fine
  there, as in `Block 12`.
- A house number may be `12 A`, `12 1/2` or `12 & 14`, and a unit's `4 B` or `1 & 2`. If what follows
  may be more of the number, as in `12 ½ High St` or `Flat 4 B Rose House`, the address is queued.
- So is one whose street may begin with a building, as in `12 Rose House High St`. `12 Manor House
  Lane` and `12 Tower Bridge Road` are fine. To accept `12 Old Tower Bridge Road`, list Tower as a
  street word too.
- A part that ends in a building word is a building, unless it has a recipient word. A part that no
  list explains is the recipient if it comes first and doesn't begin with a number, and otherwise a
  building.
- If the street has no house number, an address is queued if a part that would be its recipient has
  a number and then a street word, as in `Ann Lee 12 High Street, Mill Hill`. That's fine in a part
  that ends in a recipient word, as `21 Mill Street Ltd` does.
- An abbreviation of a street word, such as Dr, doesn't count as a recipient word after a number or
  at the end of a name. If nothing else makes that part the recipient, the address is queued.
- An address is queued if a part that would be its recipient or building has a unit word, or an
  abbreviation of one that isn't a lone letter, as in `Flat GF 25 Mill Lane`. That's fine in a part
  that ends in a recipient or building word, as `Ground Force Ltd` and `Pump Room Cottage` do.
- A unit word, or an abbreviation of one that isn't a lone letter, is read as if a space followed it
  where it's joined to a number, directly or by a hyphen, colon or bracket: `Apt4`, `Flat-2`,
  `Flat:2`, `Apt(4)`. So is one that's joined by such a mark to a lone letter, as in `Flat-B`, and
  `2nd-Floor` is 2nd Floor. That isn't done in a postal code, or in a part that ends in a recipient
  or building word, as `Unit4 Ltd` and `Flat-2 Rose House` do.
- An address is queued if a recipient or building of one word is followed by a unit in the same part,
  as in `First Floor Flat 3`. One word after a unit, as in `Flat 3 Rear`, is a building.
- Full stops, colons, apostrophes, quotes, brackets and hyphens between words are dropped.
  Punctuation inside a number is kept, and so is a hyphen after a first letter or before a last one,
  as in A-B. Initials with no space between them are one word, so P.O. is PO, but P. O. is two.
- In a street's name, a one-letter abbreviation with a full stop and then a number is read as if a
  space followed the stop, so W.42nd Street is W 42nd Street. House and unit numbers keep their
  stops, as in `Flat A.2` and `Ann, E.12 High Street`.
- A missing or repeated id, or broken CSV, refuses the whole file. The same address under two ids is
  accepted twice, with the same fields.

When two names are the same:
- They're the same if they differ only in case, dropped punctuation and approved abbreviations.
  Optional words count, so The Avenue isn't Avenue. Recipients' abbreviations count too.
- An abbreviation with several meanings is read by its position: ST is Saint at the start of a name,
  and Street at its end or where the street has no other street word. So Mount St John is queued,
  for the JOHN after its street word. If the position doesn't settle it, the address is queued.
- A letter next to the street word is the street's name, so E Street isn't East Street, and
  N Broadway isn't North Broadway if Broadway is a street word. After the street word, that only
  goes for a street that starts with it, as Avenue N does, so High Street E is High Street East.
- A numbered street's letter is its name too, so County Road E isn't County Road East. But
  County Road 12 E is County Road 12 East.
- An address is queued if its street is typed with lone letters that give another street of its town
  when they're spelled out or run together with each other: N Road beside North Road, or J. F.
  Kennedy Road beside J.F. Kennedy Road. A letter between the house number and the street counts as
  one of them. The other street may be queued, or only guessed, and may have fewer addresses. The
  queued address keeps all its names from its neighbors. A lone letter isn't joined to a whole word.
- The address that shows a house number's letter to be an initial may be in the queue. If it can't be
  split, it only counts where the initial starts a line, and the line before isn't just a number.
- `5 C S Lewis Rd` is queued if its town has South Lewis Road typed with SOUTH, or if that street has
  a hand spelling that doesn't start with S.
- A town is known by its name alone, whatever its postal codes.

Shortening a name that has no hand spelling:
- It starts from the longest way in which the directory writes a name, and from a town's first
  listed name. An abbreviation that every address uses isn't spelled out.
- A word with a digit, a single letter, and any word of a unit that isn't a unit word are never
  changed, except that a street's 1ST or N may be spelled out if it's a listed abbreviation.
  No word is cut in two, and a removal never leaves just ROAD or HOUSE.
- A street is never shortened so that its start looks like part of a house number, as 7 The B Mill
  Rd would as 7 B MILL RD.
- A town is never shortened into any listed name of another town.
- A town is spelled one way everywhere, and a building one way at its house number. A street even
  breaks into a spare field at the same word in every address.
- The spelling that suits the most of a name's addresses wins, even if it comes from a later stage.
  The addresses that it doesn't suit are queued.
- Two shortened names only have to differ in their text, once clear abbreviations are spelled out.
  So Old North Road may be N ROAD while Royal North Road is NORTH RD, and WILKINSON ENG CO may stand
  beside WILKINSON ENGLAND CO.
- If two names can only be shortened to the same text, the one with more addresses is accepted, and
  at a tie the first in alphabetical order. The other is queued.

Neighbors and spare fields:
- Neighbors are the listed towns, the streets of a town, the buildings at a house number, the units
  in one of those, and the recipients in a unit.
- A queued address keeps its names from its neighbors. One that can't be split is taken to be in the
  last listed town that it names. If what comes before that is clear, it keeps all its names.
  Otherwise it keeps only streets: each run of up to 8 words that follows a number or has a street
  word, unless it follows an optional word. If it names no listed town, as `2 Mill Road, Hamm`
  doesn't, it keeps nothing, even if its postal code is used in one.
- A spare field that isn't needed elsewhere goes to the town first, and then to the street, building,
  unit and recipient.
- Clashes are settled one field at a time, among the 16 best spellings of each length. So in a
  crowded directory a person may find a fit that the program missed.
- Spellings depend on the whole directory, so adding an address can change its neighbors' rows.
  Load the whole of fitted.csv each time.

Listed letters:
- They're replaced in house numbers, unit numbers, postal codes and abbreviations too.
- A letter may have marks that Unicode has no single character for, as Ẹ́ has. If only Ẹ is listed,
  its replacement stands for the whole of Ẹ́.
- A line for a letter whose capital is already plain, such as ı or ﬁ, changes nothing, as for ß. But
  ß and ẞ are one letter, and its line does replace a typed ẞ.
- A name is kept from its neighbors in its plain form, so Old Mueller Road can't be MUELLER RD
  beside Müller Road.
- A row is read by the plain forms of the word lists. An abbreviation that has had a letter replaced
  isn't a clear one, since the CHAT of `Château = Chât` may be a word of its own.
- Müller Road and Mueller Road are two streets, and the same goes for the other fields.
- If neighbors have the same plain name, it goes to the one that's typed that way. Otherwise it goes
  to the one with more addresses, queued or not, and at a tie to the first in alphabetical order.
  The others have to lose an optional word or be spelled otherwise by hand, or they're queued as
  `clash`. An abbreviation isn't enough.
- An address is queued as `clash` if its house number has a listed letter, and would be the same as
  another number on its street, as 12Ä and 12AE would.
- A street isn't shortened to start with a letter that would then look like the house number's, as
  `Östra = Ö` would give in 7 O MILL RD. One that's typed or hand-spelled that way is accepted,
  unless its row would look the same as another. Then the later of the two is queued.

Hand spellings:
- A spelling that's nothing but dropped punctuation counts as blank. A row with a blank spelling
  isn't checked at all, and a town's row isn't checked for its `name`.
- Two spellings that differ only in case or dropped punctuation are an exact repeat.
- The words that have to stay are those of the name as its row gives it, or of a town's first listed
  name. So a row for 1st Avenue has to keep 1ST, and one for First Avenue needn't. Words may be
  added.
- A unit's row for `Flat-2` covers Flat 2, and its spelling is then spaced in the same way. No other
  spelling is, so `Flat2` is refused for Flat 2, as it changes the 2.
- In a building's name, a lone letter just before or after a building word, or an abbreviation of
  one, has to stay as a number does. Other lone letters may go, except a unit's.
- A street's spelling looks like part of a house number if it starts as `2 Mill Rd`, `B Mill Rd` or
  `½ Mill Rd` does, or is just one letter. `N Mill Rd` is fine if N is a listed abbreviation, and so
  is `K St`. A street whose name already starts like that may keep its start, as 42 ST does.
- It continues in a spare field at the word that suits the most addresses, as any name does.
- It can be read as a neighbor's name by any meaning of its abbreviations, even if it has lost no
  word. So N RD clashes beside North Road. Its lone letters aren't run together.
- One that's still the same name as its own, as MILL RD is for Mill Road, never clashes, unless that
  name's plain form has gone to a neighbor.
- A neighbor's hand spelling counts even if all its addresses are queued, and a listed town's even
  if it has none. A spelling that clashes isn't kept from the other neighbors there.
- An address that has no room for a spelling is `too_long`, even if that spelling also clashes.

The worksheet:
- The queue blames one name for an address, so a second that doesn't fit only shows in a later run.
  It blames none for an address of more than 500 characters, one whose house number clashes, or one
  that "would look the same as" another.
- Names and spellings are in capitals, and a town's row has the town as its name. A name with no
  hand spelling is written in the longest way that the queue has it.
- Alphabetical order is that of Unicode, so É comes after Z.
