# addrfit

Fits free-form postal addresses into a sorting system's short fixed fields. It splits each address
into recipient, building, unit, street and town, using your word lists. If a part is too long, it
tries approved abbreviations, then spare fields, then the removal of optional words. If two names
would shrink to the same text, it backs up and shortens them differently. What it can't fit safely
goes in a queue for hand editing, and you can hand back a spelling for each name.

## Running it

    stet build
    tmp/main example/addresses.csv --rules example/rules.txt --out tmp/fitted

The addresses are a UTF-8 CSV file with the columns `id` and `address`. `--out` names a new or
empty folder, which gets all three of these files or none:

- **fitted.csv**, for the equipment. A spare field begins with the initial of the field that it
  continues.

      id,recipient,building,unit,street,town,spare1
      3,CY DALE,,,3 CHESTNUT AVE,ASHFORD TN23 2BB,
      4,DI FOX,,,118A CHESTNUT AVE,ASHFORD TN23 2BB,
      5,PROFESSOR EVANGELINE,,APT 12B,7 ST JOHNS ST,SAINT ALBANS AL1 3CC,R:HARTLEY WOOD
      7,WILKINSON ENG CO,,,9 MILL LANE,HAM TW10 5EE,
      8,WILKINSON ENGLAND CO,,,9 MILL LANE,HAM TW10 5EE,

- **queue.csv**, for a person. It has each address as it was given, a sentence on what's wrong, and
  a reason: `no_postal_code`, `unknown_town`, `no_street`, `unclear`, `too_long` or `clash`. Mend
  the address or the word lists, or spell the name by hand. Then run the whole directory again, so
  that the edits are checked against the rest.

- **names.csv**, a worksheet of the names that are too long or clash, and of your hand spellings.

It exits with 0 if it wrote the files, even if some addresses are queued, with 2 for bad arguments
or input, and with 3 if it couldn't save.

A million addresses take about a minute, and 2 to 4 GB: about 3.7 if each has a recipient, a unit
and a building. Addresses that have no commas and can't be split take far more, since many names are
guessed for each. A million with an unlisted district took 3 minutes and 12 GB, and longer street
names take more still. So try a sample first, and list its districts.

## Spelling names by hand

The run above writes this names.csv. `queued` counts the addresses that each name is blamed for, and
the largest count comes first.

    field,town,name,spelling,queued
    street,HAM,FEATHERSTONEHAUGH WAY,,1
    street,HAM,OLD GLOUCESTER ROAD,,1

Fill in the blanks, in a spreadsheet if you like, and save it as UTF-8 CSV:

    field,town,name,spelling,queued
    street,HAM,FEATHERSTONEHAUGH WAY,Fthrstnhgh Way,1
    street,HAM,OLD GLOUCESTER ROAD,Old Glos Rd,1

Pass it to the next run, with a new folder:

    $ tmp/main example/addresses.csv --rules example/rules.txt --out tmp/again \
        --spellings tmp/fitted/names.csv
    11 fitted, 1 queued for hand editing
    2 of 2 hand spellings used

The new names.csv keeps every hand spelling, used or not, and adds any names that are still blamed.
So it's the file to fill in and pass next time. Unchanged, it gives the same directory and queue.

- **You can add rows.** `field` is any of the five, and `town` is any listed name of a town. `name`
  has no house number or postal code, and isn't needed for a town. Other columns, and rows with a
  blank spelling, are ignored.
- **A row covers every address in its town with that name in that field,** even one that would fit
  without it. It doesn't change how an address is split, or rescue one that's queued for its
  reading.
- **A spelling needs no approved abbreviations.** It's put in capitals and loses punctuation, but is
  never shortened or spelled out. It may continue in spare fields. An address that has no room for
  it is queued as `too_long`.
- **It's queued as `clash`** where it can be read as a neighbor's name, or is the same as a
  neighbor's hand spelling. Otherwise it beats an automatic spelling, and that neighbor is shortened
  differently or queued. The original name is still kept from the neighbors.
- **The whole file is refused,** with exit 2 and the line's number, for:
  - broken CSV, a missing column, an unknown field, an unlisted town or a missing name;
  - a second, different spelling of one name;
  - a spelling that drops, changes or reorders words with a digit, or a unit's words that aren't
    unit words;
  - a building's spelling that does so to a lone letter next to a building word or its abbreviation,
    as BLK does for Block C. JFK HSE is fine for John F Kennedy House;
  - a street's spelling whose start would look like part of a house number.

## The rules file

[example/rules.txt](example/rules.txt) is one to start from. `//` begins a comment, and case doesn't
matter. Only `[fields]` and `[towns]` are required.

| Section | Its lines |
|-|-|
| `[fields]` | `street = 18`, for each of the five fields. `spare = 16` adds a spare field, and `spare count = 2` several, up to 255. |
| `[postal codes]` | A pattern, such as `AA9 9AA`, where 9 is a digit and A is a letter. |
| `[towns]` | A town, and any other names for it: `Ashford = Ashford, Kent`. |
| `[recipient words]`, `[building words]`, `[unit words]`, `[street words]` | Words that show what a part is, with commas between them: `Road, Lane`. |
| `[numbered streets]` | Words of streets that may end in a number, such as `Highway`. |
| `[abbreviations]` | One word and its short forms: `Avenue = Ave, Av`. Earlier ones are tried first. |
| `[optional words]` | Words that may be removed. Earlier ones go first. |
| `[letters]` | A letter that the equipment can't show, and what to write for it: `Ü = UE`. |

Abbreviations and optional words can be limited to some fields, as in
`[abbreviations in street, town]`.

## Writing accented letters plain

    [letters]
    É = E
    Ø = O
    Ü = UE

With these lines, Zoé Müller comes out as ZOE MUELLER. The example rules list the common letters.

- **Each line has one letter other than A to Z, and one to three from A to Z.** Case doesn't matter,
  nor whether an accent is typed as a separate mark. ß is always written SS, and needs no line. Any
  other line, or a second, different replacement for a letter, refuses the rules file, with exit 2
  and the line's number.
- **A listed letter is replaced in the five fields and the spare fields,** hand spellings included.
  Ids and unlisted letters stay as they are.
- **A replacement counts at its full length,** so a name may need shortening, a spare field or the
  queue.
- **Only fitted.csv is written plain.** Addresses are read, and matched to word lists, towns and hand
  spellings, with their accents, so Orleans isn't the listed town Orléans. The queue and the
  worksheet keep their accents too.
- **Neighbors still have to differ.** Beside Mueller Road, Müller Road is queued as `clash`. If
  they're one street, type them alike, and otherwise spell Müller Road by hand. Number 12Ä is queued
  too, on a street that has a 12AE.

## Limits

Many of these can misdirect mail, since the address is accepted as it's described, and isn't queued.
The examples use the example rules.

- **Without commas, some addresses are still guessed at,** and may be accepted with the wrong split.
  A comma between the parts avoids each guess: the address is then split there, or queued.
  - In `Ann Lee First Floor Flat 3`, the recipient is ANN LEE FIRST. In `Flat 3 Rear` the building is
    REAR, and `Flat GF Acme Ltd` is all recipient.
  - `12 Rose Court High Street`, `12 High Street Mill Hill` and `Ann, A12 High Street` are each on a
    street of their own, and `12 High St First Floor Flat 3` is on High St First.
  - `1 High St West Ham` is in West Ham. `1 High St New Ham`, if New Ham isn't listed, is on High St
    New in Ham.
  - `12 E High St` is number 12 on East High Street, and not number 12E.
- **A lone letter after a house number is taken as the number's,** as in `12 A Mill Road`, unless
  it's a listed abbreviation or is next to the street word, as in `6 N Main St` and `12 K Street`.
  But it may be the street's initial, as in `123 J F Kennedy Road`. So the address is queued as
  `unclear` if:
  - the street with that letter has a hand spelling;
  - that street is also typed without the doubt in its town, as in `Rose House, J F Kennedy Road`;
  - or a lone letter just after that one would be spelled out, as in `5 C S Lewis Rd` beside South
    Lewis Road.

  Otherwise it's accepted as number 123 J on F Kennedy Road. To settle it, type the number as
  `12A`, or the street as `J.F. Kennedy Road` or `John F Kennedy Road` in all its addresses.
- **A district or a name may be taken for the street,** even with commas.
  - It may if it has a street word, and the real street has none or ends in a building word.
    `Ann, 12 Kingsway, Mill Hill` is for the building 12 KINGSWAY on Mill Hill, and likewise with
    Rose Court in either place. In `Ann 12 Kingsway, Mill Hill`, the number stays in the recipient.
  - A first St or Dr counts as a street word, so `Ann, 12 Kingsway, St Margarets` is on St Margarets,
    and `Acme Ltd, Dr Ann Lee` is on Dr Ann Lee.
- **Some numbers go to the wrong field,** and their street may then get a second spelling.
  - `100 - 1st Avenue`, `3-Chestnut Avenue` and `4.Chestnut Avenue` are each on Avenue, with the
    street's name in the house number. `Studio 5 - 14 High Street` is for STUDIO at number 5-14.
  - `Rose House, West 42 Street` is for ROSE HOUSE WEST at number 42, on Street.
  - A number after # or No is a unit, even in `100 County Road #12`, `PO Box No123` and
    `No. 12, High Street`.
  - `One Canada Square` and `12 bis Mill Road` are each on a street of their own.
- **Some units aren't found.**
  - One with no digit joins a street that doesn't end in a street word, as in
    `12 Kingsway Ground Floor` and `12 Broadway Apt PH`.
  - `Flat-A-B` stays one word. So does the `Flat-2` of `Flat-2 Acme Ltd` or `Flat-2 Rose Court`,
    since that part ends in a recipient or building word.
- **A building may be taken for the recipient,** and is then no part of the delivery point. That
  goes for `Dr Johnson House`, and for `Rose Villa` or `Block-C` if it comes first. Another building
  may then be shortened into its name. A person may be taken for a building, as in `Ann Ho` and
  `Rose House, Ann Lee`.
- **A row may look like another door's.**
  - `12 East Chestnut Road` may be shortened to 12 E CHESTNUT ROAD, one space away from number 12E.
  - An address with an unlisted town, or of more than 500 characters, keeps no names. So Old
    Gloucester Road may become GLOUCESTER ROAD, if that street's only address is in "Hamm".
  - A name can get round an accent clash by losing an optional word. Beside Old Cafe Road, Old Café
    Road is CAFE ROAD, and beside Flat E, Flat É is E.
  - The doubt about lone letters doesn't see through accents. Müller N Road is accepted beside
    Mueller North Road, and `1 É Mill Rd` as 1 E MILL RD beside East Mill Road.
  - A hand spelling may drop the C of the building `Block-C`, or the B of `Block A & B`.
- **A town with both an E Street and an East Street** needs `East = E` taken off the list of street
  abbreviations. Until then, every address on E Street is queued, since it may be on East Street.
- **O Connell Street is accepted beside O'Connell Street,** as another street, since a lone letter
  is never joined to a whole word. If they're one street, it gets two spellings until the addresses
  are typed alike.
- **An address may have 500 characters,** counted as it's given. A longer one is queued as `too_long`
  without being read.
- **`--out` refuses** a file, a folder that isn't empty, a link, and a path that is or ends in `.` or
  `..`, even if that leads to an empty folder. It exits with 3 and writes nothing. Name a new folder.

## What's proved, checked and tested

**The proofs and checks apply to an address as the program has split it.** Splitting it, and deciding
when two names are the same name, are only tested. So a number that isn't taken for the house number
isn't checked as one. A street that's misspelled or split wrongly counts as another street, and may
get a second spelling or miss its hand spelling. [Limits](#limits) has cases of this.

**Proved:**
- Every address ends up either in the fitted directory or in the queue, once.
- An address of more than 500 characters is queued whole as `too_long`. It's never split into words,
  and no names are guessed for it.
- Each row is checked against the address that was supplied under its id, using the rules and hand
  spellings that were read.
- The checks below never turn away a good row. For the checks against neighbors' names that's only
  tested, and so is finding a row for an address that could fit.
- When two names are compared, no word is added, dropped or moved, and only listed abbreviations are
  spelled out.

**Checked on every row of every run,** with a proof that no row gets into the directory otherwise.
The checks look at the text after its listed letters are replaced.
- No field is too long, or has a listed letter.
- The house number and the postal code are there in full. So are the unit's numbers, and the numbers
  inside other names, as in 4 Rose Court or PO Box 123.
  - A street's listed abbreviation, such as 1ST, may still be spelled out, or replaced by a hand
    spelling of First.
  - A lone letter counts as a number. But a hand spelling only has to keep it in a unit, or next to
    a building word in a building.
- Two delivery points differ even without their recipients, and two recipients at one point differ.
- A street has one spelling within its town.
- A name for which a hand spelling is found comes out in exactly that spelling.
- In any other name, each word is kept, spelled out or abbreviated as the lists allow, or removed
  because it's optional. Nothing is added or reordered.
- No name is turned into a neighbor's, whether by shortening, by a hand spelling or by replacing
  letters, as Müller into Mueller. Neighbors are the listed towns, the streets of a town, the
  buildings at a house number, the units in a building and the recipients in a unit.
  - Queued addresses count as neighbors. For one that couldn't be split, only the names that were
    guessed for it count, and there are none if its town isn't listed.
  - A street, building, unit or recipient that comes out with fewer words can't be read as a
    neighbor's by any meaning of an abbreviation. So Old North Road can't be N RD beside North Road.
  - If two accented neighbors have one plain name, as Rosé and Rosè do, either may have it.

A row that would look the same as another is queued. A row that failed any other check would be a
bug, and would stop the run before anything is written. The checks are in src/row.stet,
src/gazetteer.stet and src/directory.stet, and their definitions are part of what's claimed.

**Only tested:**
- Reading the rules file, splitting an address without losing a word, and deciding which meaning an
  abbreviation has. The checks above take those results as given.
- Queuing an address whose unit may be in its recipient or building, or whose lone letters may make
  it another street, and reading W.42nd Street as W 42nd Street.
- Finding a town across its comma, reading Flat-2 as Flat 2, and telling County Road E from County
  Road East.
- That a street with an initial has one spelling, and that abbreviating a street word never moves a
  house number into the recipient.
- Guessing the names in an address that can't be split. NOTES.md says how.
- That a town that has lost a word can't be read as another by an abbreviation.
- That a street's start never looks like part of its house number after it's shortened.
- That the stages come in order, that an address with no rivals is accepted if it can fit, and that
  no run is stopped by a check. These are tested against brute force, on generated directories whose
  names are typed in many ways, and with odd word lists.
- Reading `[letters]`, that each letter gets its own replacement and the others stay, and the plain
  forms of the word lists and towns. The checks above take those as given too.
- Which of two accented neighbors gets their plain name, and that an abbreviation doesn't get round
  such a clash, as MUELLER CO would for Müller Company beside Mueller Company.
- Queuing a house number that would be written as another, as 12Ä would be as 12AE.
- Reading and refusing the spellings file, and finding the hand spelling that covers a name.
- That a hand spelling with no fewer words than its name can't be read as a neighbor's by an unclear
  abbreviation, and who is queued when a hand spelling meets another spelling.
- The worksheet, that it gives the same run when it's passed back, and the count of spellings used.
- Reading and writing the files, including crashes and a failing disk.

[NOTES.md](NOTES.md) has the rules that must always hold, and the finer ones.
