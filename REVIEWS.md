# Reviews

## 2027-01-08, at a846b13

**Tried,** on the built program:
- About 250 addresses typed by hand, alone and beside their neighbors, with odd `[letters]` lines and
  hand spellings, and the gaps that README.md and NOTES.md name.
- 29,000 generated directories with accents, odd word lists, short fields and hand spellings. None
  stopped the run, and each gave the same three files when its worksheet was passed back.
- Files that are empty, cut short, piped in or reached through a link, the program's own output as
  its input, and an `--out` that's in use. Nothing was wrong.
- A million addresses, 100,000 recipients or units at one door, 40,000 towns, and 255 spare fields.

Below, the rules are example/rules.txt, and each address ends in `, Ham TW10 5EE`. Every run exits
with 0. Addresses that are shown together are the whole directory.

### Bugs, worst first

**1. An address on a `Dr` is accepted on the wrong street, with its house number in the recipient.**
- Input: `Ann Lee, 12 Mill Dr, Mill Hill`, where Mill Hill is a district.
- Right: queued, as `Ann Lee, 12 Mill Drive, Mill Hill` is ("may be a second street"). Dr is the
  listed abbreviation of Drive, and README.md says that with commas an address is split there or
  queued. A house number belongs at the start of the street field.
- Got: recipient `ANN LEE 12 MILL DR`, and street `MILL HILL` with no number.
- `Ann Lee 12 High Street, Mill Hill` goes the same way: recipient `ANN LEE 12 HIGH`, `R:STREET`,
  street `MILL HILL`. It isn't among README.md's guesses at addresses without commas.

**2. A street that starts with an initial gets two spellings, misses its hand spelling, or becomes
another street.**
- Input: `123 J F Kennedy Road` and `Rose House, J F Kennedy Road`.
  Right: one spelling, or the queue, by SPEC.md, since the street is typed alike in both.
  Got: `123 J F KENNEDY RD` and `J F KENNEDY ROAD`.
- Input: `1 J F Kennedy Road` and `3 J F Kennedy Road`, with the hand spelling
  `street,Ham,J F Kennedy Road,JFK Rd`. Right: `1 JFK RD` and `3 JFK RD`, or the queue, by rule 8 of
  NOTES.md. Got: `1 J F KENNEDY ROAD`, `3 J F KENNEDY ROAD`, and "0 of 1 hand spellings used".
- Input: `5 C S Lewis Rd` and `7 South Lewis Rd`. Right: `5 C S LEWIS RD`, or the queue, as NOTES.md
  has it for lone letters that may give another street. Got: `5 C SOUTH LEWIS RD`, which is a door on
  the other street.

**3. A directory that's mostly queued takes four times the memory that README.md allows.**
- Input: a million addresses with no commas and an unlisted district, 66 MB in all, from:

      w = lambda i: "".join(chr(97 + int(d)) for d in str(i)).title() + "ton"
      print("id,address")
      for i in range(1000000):
          print(f"{i},Mr {w(i%997)} {w(i%1009)} {i%200+1} {w(i//50)} Road Petersham Ham TW10 5EE")

- Right: all queued, in "about a minute and under 3 GB". A first run, before the districts are
  listed, could well look like this. With commas between the parts it takes 7 s and 0.8 GB.
- Got: all queued, in 143 s and 12 GB. 100,000 take 11 s and 1.2 GB. A million with three-word
  streets had passed 14 GB when they were stopped at 200 s.

**4. Punctuation after a house number swallows the street's name, so the street gets two spellings.**
- Input: `100 - 1st Avenue` and `102 First Avenue`. The first is a usual way to write a numbered
  street in Canada.
- Right: `100 FIRST AVENUE` and `102 FIRST AVENUE`, or the queue. A street has one spelling, and the
  dash of `6 - Chestnut Avenue` is dropped.
- Got: `100-1ST AVENUE` and `102 FIRST AVENUE`. A hand spelling of First Avenue misses the first too.
- Likewise `4.Chestnut Avenue` and `3-Chestnut Avenue` come out as `4.CHESTNUT AVENUE` and
  `3-CHESTNUT AVENUE`, beside `1 CHESTNUT AVE` and `118A CHESTNUT AVE`.

**5. A number in a street's name is taken for the house number, though commas mark the parts.**
- Input: `Ann, Rose House, West 42 Street` and `Bo, 100 West 42 Street`.
- Right: building `ROSE HOUSE` on `WEST 42 STREET`, or the queue, since a street has one spelling.
- Got: building `ROSE HOUSE WEST` and street `42 STREET`, beside `100 WEST 42 STREET`.
  `Ann Lee, Rose Farm, Old 41 Highway` gives `ROSE FARM OLD` and `41 HIGHWAY` in the same way.

### For the owner to decide

These follow README.md or NOTES.md, or aren't ruled out by them, but could send mail astray.

- **Should a name get round an accent clash by losing an optional word?** `Flat É` beside `Flat E`
  is accepted as `E` beside `FLAT E`. `Old Café Road` beside `Old Cafe Road` is `CAFE ROAD` beside
  `OLD CAFE ROAD`, so if they're one street it has two spellings, and nothing is queued.
- **Should `José Lee` be queued beside `Jose Lee` at one door?** It is, as `clash`. This is the open
  question in NOTES.md, and is likely to come up more for people than for streets.
- **Should the doubt about lone letters see through accents?** `1 Müller N Road` is accepted beside
  `2 Mueller North Road`. `1 É Mill Rd` is accepted as `1 E MILL RD` beside `1 EAST MILL RD`.
- **Is the C of `Block-C` a lone letter?** The hand spelling `BLK` is accepted for it, and for
  `C-Block`, though it's refused for `Block C`. `BLK A` is accepted for `Block A & B`.
- **Should a street be shortened into one whose only address is queued unread?** With no spare field,
  `1 Old Gloucester Road` becomes `1 GLOUCESTER ROAD` if the address on Gloucester Road has its town
  mistyped as Hamm, or has more than 500 characters.
- **Should a house name with no building word be kept from other buildings?** `Rose Villa, High St`
  is read as a recipient. So with `building = 10` and no spare field, `Ann, The Old Rose Villa,
  High St` gets the building `ROSE VILLA`.
- **Should a building with a recipient word be queued?** In `Ann Lee, Dr Johnson House, High St`, the
  house becomes part of the recipient, and the row has no building or number.
- **Should the guesses under Limits in README.md be queued?** Each is accepted as it says there, such
  as `1 High St New Ham` in Ham, and O Connell Street beside O'Connell Street.

## 2027-01-09, at 86b0721

The program hasn't changed since the review above, so its bugs are still open, and aren't repeated.

**Tried,** on the built program:
- About 300 addresses typed by hand, mostly with towns that have a comma, numbered streets, streets
  with no street word, and units that are typed without a space.
- 29,000 generated directories with crowded doors and odd word lists, each run again shuffled, and
  again with its worksheet filled in. None stopped the run, and the order changed no row.
- Odd CSV and rules files, a 1.2 GB input, a worksheet of 13,000 spellings, and four runs at once
  into one folder. Nothing was lost or misread.

Below, the rules are example/rules.txt, and an address that has no postal code ends in
`, Ham TW10 5EE`. Every run exits with 0.

### Bugs, worst first

**1. A listed town with a comma in it is missed if no comma comes before it, so mail can go to
another town or street.** `123 Main St Springfield, IL 62704` is a usual way to write a US address.
- Input: `12 Broadway Albany, New York 12207`, with `Albany, New York` and `New York` added to
  `[towns]`. Right: 12 Broadway in Albany, as it is with no commas, or the queue. By NOTES.md the
  longest town that fits is taken. Got: street `12 BROADWAY ALBANY` and town `NEW YORK 12207`.
- Input: `1 Old Gloucester Road, Ashford TN23 1AA` and `1 Gloucester Road Ashford, Kent TN23 1AA`,
  with `spare count = 0`. Right: the first is queued as `clash`, by rule 7 of NOTES.md, since the
  second names a listed town. Got: the first is accepted as `1 GLOUCESTER ROAD`, which is the second
  one's door. The second is queued as `unknown_town`.
- Input: `123 Main St Springfield, IL 62704`. Right: accepted, as it is with no comma or with two.
  Got: queued as `unknown_town`, though Springfield IL is listed.

**2. A district or a name that starts with St or Dr is accepted as the street.**
- Input: `Ann Lee, 12 Kingsway, St Margarets`, where St Margarets is a district.
- Right: queued as `no_street`, as it is when typed with Saint. By NOTES.md, ST is Saint at the start
  of a name, and a street with no house number needs a street word.
- Got: building `12 KINGSWAY`, and street `ST MARGARETS` with no number.
- `Ann Lee, St Mary's Hospital` and `Acme Ltd, Dr Ann Lee` have no street at all, and are accepted on
  the streets `ST MARYS HOSPITAL` and `DR ANN LEE`.

**3. A road's or a box's number is moved to the unit if it's typed with # or No.**
- Input: `Ann, 100 County Road #12` and `Bo, 102 County Road 12`.
- Right: one spelling of the street, by SPEC.md, or the queue. County is in `[numbered streets]`.
- Got: street `100 COUNTY ROAD` with unit `# 12`, beside `102 COUNTY ROAD 12`. A hand spelling of
  County Road 12 misses the first, and `100 County Road #14` gets the same street field as it.
- `PO Box #123`, `PO Box No. 123` and `100 Highway #7` go the same way, to `PO BOX` and `100 HIGHWAY`.

**4. A unit that's joined to its number is filed as the recipient, so two flats get one delivery
point.**
- Input: `Mrs Ann Lee Flat-2, 12 High Street` and `Mr Bo Ray Flat-3, 12 High Street`.
- Right: flats 2 and 3 in the unit field, or the queue. By NOTES.md, two points differ even without
  their recipients, and a recipient with a unit word is queued.
- Got: recipients `MRS ANN LEE FLAT-2` and `MR BO RAY FLAT-3`, no units, and the other fields alike.
- `Flat:2`, `Flat-B`, `Apt4` and `Apt(4)` go the same way, even as a part of their own, as in
  `Flat:2, 12 High Street`. After a recipient and a comma, `Flat-2` becomes the building.

**5. A unit with no digit becomes part of a street that doesn't end in a street word.**
- Input: `Ann, 12 Kingsway Ground Floor` and `Bo, 14 Kingsway`.
- Right: unit `GND FLR` at `12 KINGSWAY`, as for `12 High Street Ground Floor`, or the queue. A street
  has one spelling, and this isn't among README.md's guesses at addresses without commas.
- Got: no unit, and `12 KINGSWAY GROUND` with `S:FLOOR`, beside `14 KINGSWAY`.
- `Ann, 12 Broadway Apt PH` is on the street `BROADWAY APT PH`. `Ann, 12 Avenue of the Americas
  Basement` is `12 AVE OF AMERICAS` with `S:BASEMENT`, beside `14 AVENUE OF THE` with `S:AMERICAS`.

**6. A lettered county road is taken for another road, and two doors come out identical.**
- Input: `1 County Road E` and `1 County Road East`.
- Right: the first is queued, as `1 Avenue N` is beside Avenue North. By NOTES.md, a letter next to
  the street word is the street's name, and a numbered street may end in a letter.
- Got: both are `1 COUNTY ROAD EAST`.

### For the owner to decide

- **Should a numbered part before the street send the address to the queue?** `Ann, 12 Kingsway, Mill
  Hill` and `Ann, 12 Kingsway, Rose Court` get the building `12 KINGSWAY`, on the street `MILL HILL`
  or `ROSE COURT`. This follows NOTES.md, but the carrier gets the wrong street.
- **Should East be shortened just after a house number?** `12 East Chestnut Road` becomes
  `12 E CHESTNUT ROAD`, one space away from the door `12E CHESTNUT ROAD`.
- **Should a spaced dash always join two numbers?** `Studio 5 - 14 High Street` is for `STUDIO` at
  `5-14 HIGH STREET`.
- **Should these house numbers be known?** `Ann, No. 12, High Street` has the unit `NO 12` and no
  house number. `Ann, One Canada Square` and `Ann, 12 bis Mill Road` each get a street of their own.
- **Should a person be filed as a building?** `Ann Ho, 12 High Street` has the building `ANN HO`, and
  `Rose House, Ann Lee, 12 High Street` has `ROSE HSE ANN LEE`. Neither has a recipient.
- **Is "under 3 GB" a promise?** A million addresses that each have a recipient, a unit and a building
  (112 MB) took 78 s and 3.6 GB.
- **Should an empty `--out` folder keep its sharing?** One with mode 2770 was left with 750, under a
  umask of 022, so its group can't save the worksheet there.
