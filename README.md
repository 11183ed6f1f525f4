# addrfit

addrfit is a command for a mail sorting center whose equipment accepts only a few short fields for
each address. It takes a directory of free-form postal addresses, and writes one that fits.

It splits each address into recipient, building, unit, street and town, using your word lists. If a
part is too long, it tries approved abbreviations, then spare fields, then the removal of optional
words. If two names would shrink to the same text, it backs up and shortens them differently. What
it can't fit safely goes in a queue for hand editing, and you can hand back a spelling for each
name.

Some addresses are misread and still accepted, so read [Limits](#limits) before you load a
directory.

## Fitting a directory

Run `stet build` in this folder, which writes the program to tmp/main. Then give it your addresses,
your [rules file](#the-rules-file) and a new or empty folder for its output:

    $ tmp/main example/addresses.csv --rules example/rules.txt --out tmp/fitted
    9 fitted, 3 queued for hand editing

The addresses are a UTF-8 CSV file with the columns `id` and `address`:

    $ head -n 3 example/addresses.csv
    id,address
    1,"Ann Lee, Flat 2, Rose House, 12 High Street, Ashford, Kent TN23 1AA"
    2,mr bo ray 14 high st. ashford tn231aa

The folder gets three files, or none if the run fails. **fitted.csv** is for the equipment. A spare
field begins with the initial of the field that it continues.

    $ cat tmp/fitted/fitted.csv
    id,recipient,building,unit,street,town,spare1
    1,ANN LEE,ROSE HOUSE,FLAT 2,12 HIGH STREET,ASHFORD TN23 1AA,
    2,MR BO RAY,,,14 HIGH STREET,ASHFORD TN23 1AA,
    3,CY DALE,,,3 CHESTNUT AVE,ASHFORD TN23 2BB,
    4,DI FOX,,,118A CHESTNUT AVE,ASHFORD TN23 2BB,
    5,PROFESSOR EVANGELINE,,APT 12B,7 ST JOHNS ST,SAINT ALBANS AL1 3CC,R:HARTLEY WOOD
    6,FLO GILL,,,1 INFIRMARY GDNS,KINGSTON UPON KT1 4DD,T:THAMES
    7,WILKINSON ENG CO,,,9 MILL LANE,HAM TW10 5EE,
    8,WILKINSON ENGLAND CO,,,9 MILL LANE,HAM TW10 5EE,
    10,HAL IVES,,,2 GLOUCESTER ROAD,HAM TW10 6FF,

**queue.csv** is for a person. It has each address as it was given, a reason, and a sentence on
what's wrong. The reason is `no_postal_code`, `unknown_town`, `no_street`, `unclear`, `too_long` or
`clash`. Mend the address or the word lists, or spell the name by hand. Then run the whole directory
again, so that the edits are checked against the rest.

    $ cat tmp/fitted/queue.csv
    id,address,reason,detail
    9,"Gus Hartley-Montgomery, 5 Old Gloucester Road, Ham TW10 6FF",clash,"the street ""OLD GLOUCESTER ROAD"" would be taken for ""GLOUCESTER ROAD"" once it's shortened"
    11,"Ida Jones, 4 Featherstonehaugh Way, Ham TW10 7GG",too_long,"the street ""FEATHERSTONEHAUGH WAY"" doesn't fit"
    "12","Jo King, 8 Station Road, Petersham TW10 8HH","unknown_town","""PETERSHAM"" doesn't end in a listed town"

**names.csv** is a worksheet of the names that are too long or clash, and of your hand spellings.
`queued` counts the addresses that each name is blamed for, and the largest count comes first.

    $ cat tmp/fitted/names.csv
    field,town,name,spelling,queued
    street,HAM,FEATHERSTONEHAUGH WAY,,1
    street,HAM,OLD GLOUCESTER ROAD,,1

queue.csv and names.csv are meant for a spreadsheet, so they put a ' before a cell that could run as
a formula, such as one that starts with = or @. The ' is taken off again when you pass names.csv
back. fitted.csv never gets one.

The program exits with 0 if it wrote the files, even if some addresses are queued. It exits with 2
for bad arguments or input, and with 3 if it couldn't save.

A million addresses take about a minute, and 2 to 4 GB of memory. They take about 3.7 GB if each has
a recipient, a unit and a building. Addresses that have no commas and can't be split take far more,
since many names are guessed for each. A million with an unlisted district took 3 minutes and 12 GB,
and longer street names take more still. So try a sample first, and list its districts.

## Spelling names by hand

Fill in the blank spellings in names.csv, and save it as UTF-8 CSV. You can do that in a
spreadsheet, but this example uses sed:

    $ sed -e 's/WAY,,/WAY,Fthrstnhgh Way,/' -e 's/ROAD,,/ROAD,Old Glos Rd,/' \
        tmp/fitted/names.csv >tmp/filled.csv
    $ cat tmp/filled.csv
    field,town,name,spelling,queued
    street,HAM,FEATHERSTONEHAUGH WAY,Fthrstnhgh Way,1
    street,HAM,OLD GLOUCESTER ROAD,Old Glos Rd,1

Pass that file to the next run, with a new folder:

    $ tmp/main example/addresses.csv --rules example/rules.txt --out tmp/again \
        --spellings tmp/filled.csv
    11 fitted, 1 queued for hand editing
    2 of 2 hand spellings used

The new names.csv keeps every hand spelling, used or not, and adds any names that are still blamed.
So it's the file to fill in and pass next time. If you pass it unchanged, you get the same directory
and queue.

- **You can add rows.** `field` is any of the five, and `town` is any listed name of a town. `name`
  has no house number or postal code, and isn't needed for a town. Other columns, and rows with a
  blank spelling, are ignored.
- **A row covers every address in its town with that name in that field,** even one that would fit
  without it. It doesn't change how an address is split, or rescue one that's queued for its
  reading.
- **A spelling needs no approved abbreviations.** It's put in capitals and loses punctuation, but is
  never shortened or spelled out. It may continue in spare fields. An address that has no room for
  it is queued as `too_long`.
- **It's queued as `clash`** where it can be read as a neighbor's name, or is the same as a
  neighbor's hand spelling. Otherwise it beats an automatic spelling, and that neighbor is shortened
  differently or queued. The original name is still kept from the neighbors.
- **The whole file is refused,** with exit 2 and the line's number, for:
  - broken CSV, a missing column, an unknown field, an unlisted town or a missing name;
  - a second, different spelling of one name;
  - a spelling that drops, changes or reorders words with a digit, or a unit's words that aren't
    unit words;
  - a building's spelling that does so to a lone letter next to a building word or its abbreviation,
    as BLK does for Block C. JFK HSE is fine for John F Kennedy House;
  - a street's spelling whose start would look like part of a house number.

## The rules file

[example/rules.txt](example/rules.txt) is one to start from. `//` begins a comment, and case doesn't
matter. Only `[fields]` and `[towns]` are required.

| Section | What each line has |
|-|-|
| `[fields]` | `street = 18`, for each of the five fields. `spare = 16` adds a spare field, and `spare count = 2` several, up to 255. |
| `[postal codes]` | A pattern, such as `AA9 9AA`, where 9 is a digit and A is a letter. |
| `[towns]` | A town, and any other names for it: `Ashford = Ashford, Kent`. |
| `[recipient words]`, `[building words]`, `[unit words]`, `[street words]` | Words that show what a part is, with commas between them: `Road, Lane`. |
| `[numbered streets]` | Words of streets that may end in a number, such as `Highway`. |
| `[abbreviations]` | One word and its short forms: `Avenue = Ave, Av`. Earlier ones are tried first. |
| `[optional words]` | Words that may be removed. Earlier ones go first. |
| `[letters]` | A letter that the equipment can't show, and what to write for it: `Ü = UE`. |

Abbreviations and optional words can be limited to some fields, as in
`[abbreviations in street, town]`.

## Writing accented letters plain

If the equipment can't show a letter, list it in the rules file with what to write in its place:

    [letters]
    É = E
    Ø = O
    Ü = UE

With these lines, Zoé Müller comes out as ZOE MUELLER. The example rules list the common letters.

- **Each line has one letter other than A to Z, and one to three from A to Z.** Case doesn't matter,
  nor whether an accent is typed as a separate mark. ß is always written SS, and needs no line. Any
  other line, or a second, different replacement for a letter, refuses the rules file, with exit 2
  and the line's number.
- **A listed letter is replaced in the five fields and the spare fields,** hand spellings included.
  Ids and unlisted letters stay as they are.
- **A replacement counts at its full length,** so a name may need shortening, a spare field or the
  queue.
- **Only fitted.csv is written plain.** Addresses are read, and matched to word lists, towns and
  hand spellings, with their accents, so Orleans isn't the listed town Orléans. The queue and the
  worksheet keep their accents too.
- **Neighbors still have to differ.** Beside Mueller Road, Müller Road is queued as `clash`. If
  they're one street, type them alike, and otherwise spell Müller Road by hand. Number 12Ä is queued
  too, on a street that has a 12AE.

## Limits

Many of these limits can misdirect mail, since the address is accepted as described and isn't
queued. The examples use the example rules, and most leave out the town and the postal code.

- **Without commas, some addresses are still guessed at,** and may be accepted with the wrong split.
  A comma between the parts avoids each guess: the address is then split there, or queued.
  - In `Ann Lee First Floor Flat 3`, the recipient is ANN LEE FIRST. In `Flat 3 Rear` the building
    is REAR, and `Flat GF Acme Ltd` is all recipient.
  - `12 Rose Court High Street`, `12 High Street Mill Hill` and `Ann, A12 High Street` are each on a
    street of their own, and `12 High St First Floor Flat 3` is on High St First.
  - `1 High St West Ham` is in West Ham. `1 High St New Ham`, if New Ham isn't listed, is on High St
    New in Ham.
  - `12 E High St` is number 12 on East High Street, and not number 12E.
- **A lone letter after a house number is taken as the number's,** as in `12 A Mill Road`, unless
  it's a listed abbreviation or is next to the street word, as in `6 N Main St` and `12 K Street`.
  But it may be the street's initial, as in `123 J F Kennedy Road`. So the address is queued as
  `unclear` if:
  - the street with that letter has a hand spelling;
  - that street is also typed without the doubt in its town, as in `Rose House, J F Kennedy Road`;
  - or a lone letter just after that one would be spelled out, as in `5 C S Lewis Rd` beside South
    Lewis Road.

  Otherwise it's accepted as number 123 J on F Kennedy Road. To settle it, type the number as
  `12A`, or the street as `J.F. Kennedy Road` or `John F Kennedy Road` in all its addresses.
- **A district or a name may be taken for the street,** even with commas.
  - It may if it has a street word, and the real street has none or ends in a building word.
    `Ann, 12 Kingsway, Mill Hill` is for the building 12 KINGSWAY on Mill Hill, and likewise with
    Rose Court in either place. In `Ann 12 Kingsway, Mill Hill`, the number stays in the recipient.
  - A first St or Dr counts as a street word, so `Ann, 12 Kingsway, St Margarets` is on St
    Margarets, and `Acme Ltd, Dr Ann Lee` is on Dr Ann Lee.
- **Some numbers go to the wrong field,** and their street may then get a second spelling.
  - `100 - 1st Avenue`, `3-Chestnut Avenue` and `4.Chestnut Avenue` are each on Avenue, with the
    street's name in the house number. `Studio 5 - 14 High Street` is for STUDIO at number 5-14.
  - `Rose House, West 42 Street` is for ROSE HOUSE WEST at number 42, on Street.
  - A number after # or No is a unit, even in `100 County Road #12`, `PO Box No123` and
    `No. 12, High Street`.
  - `Ann, One Canada Square` and `12 bis Mill Road` are each on a street of their own.
- **Some units aren't found.**
  - A unit with no digit joins a street that doesn't end in a street word, as in
    `12 Kingsway Ground Floor` and `12 Broadway Apt PH`.
  - `Flat-A-B` stays one word. So does the `Flat-2` of `Flat-2 Acme Ltd` or `Flat-2 Rose Court`,
    since that part ends in a recipient or building word.
- **A building may be taken for the recipient,** and is then no part of the delivery point. That
  goes for `Dr Johnson House`, and for `Rose Villa` or `Block-C` if it comes first. Another building
  may then be shortened into its name. A person may be taken for a building, as in `Ann Ho` and
  `Rose House, Ann Lee`.
- **A row may look like another door's.**
  - `12 East Chestnut Road` may be shortened to 12 E CHESTNUT ROAD, one space away from number 12E.
  - An address with an unlisted town, or of more than 500 characters, keeps no names. So Old
    Gloucester Road may become GLOUCESTER ROAD, if that street's only address is in "Hamm".
  - A name can get round an accent clash by losing an optional word. Beside Old Cafe Road, Old Café
    Road is CAFE ROAD, and beside Flat E, Flat É is E.
  - The doubt about lone letters doesn't see through accents. Müller N Road is accepted beside
    Mueller North Road, and `1 É Mill Rd` as 1 E MILL RD beside East Mill Road.
  - A hand spelling may drop the C of the building `Block-C`, or the B of `Block A & B`.
- **A town with both an E Street and an East Street** needs `East = E` taken off the list of street
  abbreviations. Until then, every address on E Street is queued, since it may be on East Street.
- **O Connell Street is accepted beside O'Connell Street,** as another street, since a lone letter
  is never joined to a whole word. If they're one street, it gets two spellings until the addresses
  are typed alike.
- **An address may have 500 characters,** counting its spaces and punctuation. A longer one is
  queued whole as `too_long`, without being read.
- **`--out` refuses** a file, a folder that isn't empty, a link, and a path that is or ends in `.`
  or `..`, even if that leads to an empty folder. It exits with 3 and writes nothing. Name a new
  folder.
- **An empty `--out` folder doesn't keep its permissions,** since it's replaced by a new one. If a
  group could write there before, it may not be able to afterward, so set them again after the run.

## What's proved, checked and tested

**The proofs and checks apply to an address as the program has split it.** Splitting it, and
deciding when two names are the same name, are only tested. So a number that isn't taken for the
house number isn't checked as one. A street that's misspelled or split wrongly counts as another
street, and may get a second spelling or miss its hand spelling. [Limits](#limits) has cases of
this.

### Proved

- Every address ends up either in the fitted directory or in the queue, once.
- An address of more than 500 characters is queued whole as `too_long`. It's never split into words,
  and no names are guessed for it.
- Each row is checked against the address that was supplied under its id, using the rules and hand
  spellings that were read.
- The checks below never turn away a good row. For the checks against neighbors' names that's only
  tested, and so is finding a row for an address that could fit.
- When two names are compared, no word is added, dropped or moved, and only listed abbreviations are
  spelled out.

### Checked on every row of every run

It's proved that no row gets into the directory without passing these checks. They look at the text
after its listed letters are replaced.

- No field is too long, or has a listed letter.
- The house number and the postal code are there in full. So are the unit's numbers, and the numbers
  inside other names, as in 4 Rose Court or PO Box 123.
  - A street's listed abbreviation, such as 1ST, may still be spelled out, or replaced by a hand
    spelling of First.
  - A lone letter counts as a number. But a hand spelling only has to keep it in a unit, or next to
    a building word in a building.
- Two delivery points differ even without their recipients, and two recipients at one point differ.
- A street has one spelling within its town.
- A name for which a hand spelling is found comes out in exactly that spelling.
- In any other name, each word is kept, spelled out or abbreviated as the lists allow, or removed
  because it's optional. Nothing is added or reordered.
- No name is turned into a neighbor's, whether by shortening, by a hand spelling or by replacing
  letters, as Müller into Mueller. Neighbors are the listed towns, the streets of a town, the
  buildings at a house number, the units in a building and the recipients in a unit.
  - Queued addresses count as neighbors. For one that couldn't be split, only the names that were
    guessed for it count, and there are none if its town isn't listed.
  - A street, building, unit or recipient that comes out with fewer words can't be read as a
    neighbor's by any meaning of an abbreviation. So Old North Road can't be N RD beside North Road.
  - If two accented neighbors have one plain name, as Rosé and Rosè do, either may have it.

A row that would look the same as another is queued. A row that failed any other check would be a
bug, and would stop the run before anything is written. The checks are in src/row.stet,
src/gazetteer.stet and src/directory.stet, and their definitions are part of what's claimed.

### Only tested

The tests use chosen cases, and generated directories whose names are typed in many ways, with odd
word lists.

- **Reading the rules.** Reading the rules file is only tested, and so is deciding which meaning an
  abbreviation has. The checks above take those results as given.
- **Splitting an address.** The tests show that no word is lost, that a town is found across its
  comma, and that Flat-2 is read as Flat 2 and W.42nd Street as W 42nd Street. They show that an
  address is queued if its unit may be in its recipient or building, and that abbreviating a street
  word never moves a house number into the recipient. They also cover the names that are guessed for
  an address that can't be split.
- **Lone letters in streets.** The tests show that an address is queued if its lone letters may make
  it another street, that County Road E is told from County Road East, and that a street with an
  initial has one spelling.
- **Shortening.** The tests compare the program with brute force, to show that the stages come in
  order and that an address with no rivals is accepted if it can fit. They show that no run is
  stopped by a check, that a shortened street's start never looks like part of its house number, and
  that a town that has lost a word can't be read as another by an abbreviation.
- **Accented letters.** The tests show that each listed letter gets its own replacement and the
  others stay, also in the word lists and towns. The checks above take that as given too. The tests
  also cover which of two accented neighbors gets their plain name, that MUELLER CO doesn't get
  Müller Company round a clash with Mueller Company, and that 12Ä is queued beside 12AE.
- **Hand spellings.** The tests cover reading and refusing the spellings file, finding the spelling
  that covers a name, and who is queued when two spellings meet. They show that a spelling with no
  fewer words than its name can't be read as a neighbor's by an unclear abbreviation. They also
  cover the worksheet, that it gives the same run when it's passed back, and the count of spellings
  used.
- **Files.** Reading and writing the files is tested, with crashes and a failing disk too.

To run the proofs and then all the tests, use `stet prove --thorough` and
`stet test --thorough --scripts`. [NOTES.md](NOTES.md) has the rules that must always hold, and the
finer ones that this page leaves out.
