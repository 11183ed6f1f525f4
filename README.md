# addrfit

Fits free-form postal addresses into a sorting system's short fixed fields. It splits each address
into recipient, building, unit, street and town, using your word lists. If a part is too long, it
tries approved abbreviations, then spare fields, then the removal of optional words. If two names
would shrink to the same text, it backs up and shortens them differently. What it can't fit safely
goes in a queue for hand editing.

## Running it

    stet build
    tmp/main example/addresses.csv --rules example/rules.txt --out tmp/fitted

The addresses are a UTF-8 CSV file with the columns `id` and `address`. `--out` names a new or
empty folder, which gets both of these files or neither:

- **fitted.csv**, for the equipment. A spare field begins with the initial of the field that it
  continues.

      id,recipient,building,unit,street,town,spare1
      3,CY DALE,,,3 CHESTNUT AVE,ASHFORD TN23 2BB,
      4,DI FOX,,,118A CHESTNUT AVE,ASHFORD TN23 2BB,
      5,PROFESSOR EVANGELINE,,APT 12B,7 ST JOHNS ST,SAINT ALBANS AL1 3CC,R:HARTLEY WOOD
      7,WILKINSON ENG CO,,,9 MILL LANE,HAM TW10 5EE,
      8,WILKINSON ENGLAND CO,,,9 MILL LANE,HAM TW10 5EE,

- **queue.csv**, for a person. It has each address as it was given, a sentence on what's wrong, and
  a reason: `no_postal_code`, `unknown_town`, `no_street`, `unclear`, `too_long` or `clash`. Mend
  the address or the word lists and run the whole directory again, so that the edits are checked
  against the rest.

It exits with 0 if it wrote the files, even if some addresses are queued, with 2 for bad arguments
or input, and with 3 if it couldn't save. A million addresses take about 40 seconds and 2 GB.

## The rules file

[example/rules.txt](example/rules.txt) is one to start from. `//` begins a comment, and case doesn't
matter. Only `[fields]` and `[towns]` are required.

| Section | Its lines |
|-|-|
| `[fields]` | `street = 18`, for each of the five fields. `spare = 16` adds a spare field, and `spare count = 2` several, up to 255. |
| `[postal codes]` | A pattern, such as `AA9 9AA`, where 9 is a digit and A is a letter. |
| `[towns]` | A town, and any other names for it: `Ashford = Ashford, Kent`. |
| `[recipient words]`, `[building words]`, `[unit words]`, `[street words]` | Words that show what a part is, with commas between them: `Road, Lane`. |
| `[numbered streets]` | Words of streets that may end in a number, such as `Highway`. |
| `[abbreviations]` | One word and its short forms: `Avenue = Ave, Av`. Earlier ones are tried first. |
| `[optional words]` | Words that may be removed. Earlier ones go first. |

The last two can be limited to some fields, as in `[abbreviations in street, town]`.

## What's proved, checked and tested

**Proved:** every address ends up either in the fitted directory or in the queue, once.

**Checked on every row of every run,** with a proof that no row gets into the directory otherwise:
- No field is too long.
- The house number, the unit numbers and the postal code are there in full.
- Two delivery points differ even without their recipients, and two recipients at one point differ.
- A street has one spelling within its town.

A row that would look like another is queued. A row that broke one of the other three would be a
bug, and would stop the run before anything is written.

**Only tested:**
- Splitting an address, and deciding when two names are the same name. The checks above take those
  results as given.
- That only approved changes are made, that the stages come in order, that a name is never shortened
  into its neighbor's, and that an address with no rivals is accepted if it can fit. These are
  tested on generated directories and against brute force.
- Reading and writing the files, including crashes and a failing disk.

[NOTES.md](NOTES.md) has the open questions and the finer rules.
