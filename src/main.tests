// These tests run the real main on a simulated machine.
import server/scenarios {
  CommandResult, check_all_or_nothing, check_concurrent, read_file, run_command, write_file,
}

const word_lists = """
  [fields]
  recipient = 20
  building = 16
  unit = 8
  street = 18
  town = 22
  [postal codes]
  AA9 9AA
  AA99 9AA
  99999
  [towns]
  Ashford = Ashford, Kent
  Ham
  West Ham
  Kingston upon Thames
  Orléans
  Springfield IL
  Albany, New York
  New York
  [recipient words]
  Mr, Mrs, Doctor, Limited, Company
  [building words]
  House, Court, Block, Tower
  [unit words]
  Flat, Apartment, Unit, Room
  [street words]
  Street, Road, Avenue, Drive, Court, Hill, Way, Highway, Box
  [numbered streets]
  County, Highway, Box
  [abbreviations in street]
  Street = St
  Road = Rd
  Avenue = Ave
  Drive = Dr
  South = S
  East = E
  West = W
  [abbreviations in building]
  House = Ho
  [abbreviations in unit]
  Apartment = Apt
  Room = Rm
  [abbreviations in recipient]
  Doctor = Dr
  Limited = Ltd
  [optional words in street, building]
  The, Of, Old, New
  """

const spare_field = "[fields]\nspare = 16\n"

// The rows of a.csv and s.csv, and the sections that rules.txt has before `word_lists`.
data Inputs { listed: Text, spellings: Text = "", more_rules: Text = "" }

const plain_command = "a.csv --rules rules.txt --out out"
const hand_command = "a.csv --rules rules.txt --out out --spellings s.csv"

fn with_inputs(inputs: Inputs, scene: fn()) {
  files: [(Str, [u8])] = [
    ("a.csv", "id,address\n{inputs.listed}"),
    ("s.csv", "field,town,name,spelling\n{inputs.spellings}"),
    ("rules.txt", inputs.more_rules + word_lists),
  ]
  scenarios.run(main, autostart: false, files: files, scene)
}

// Checks what's printed and the rows of fitted.csv.
fn check_run(stdout: Str, rows: [Text]) {
  expect run_command(plain_command) == CommandResult { stdout }
  expect rows_of("out/fitted.csv") == rows
}

// The same with the hand spellings. It also checks that names.csv gives the same run again.
fn check_hand_run(stdout: Str, rows: [Text]) {
  expect run_command(hand_command) == CommandResult { stdout }
  expect rows_of("out/fitted.csv") == rows
  expect run_command("a.csv --rules rules.txt --out again --spellings out/names.csv")
    == CommandResult { stdout }
  expect files_in("again") == files_in("out")
}

fn rows_of(path: Str) -> List<Text> {
  (read_file(path) else "").lines()[1..].map(line => copy line)
}

fn files_in(folder: Str) -> List<Text?> {
  ["fitted", "queue", "names"].map(name => read_file("{folder}/{name}.csv"))
}

fn refused(exit_code: u8, message: Str) -> CommandResult {
  CommandResult { exit_code, stderr: "addrfit: {message}\n" }
}

// The files and the exit codes.

const two_addresses = Inputs {
  listed: "1,Al 1 High St Ham 12345\n2,Bo 2 High St Rye 12345\n",
  more_rules: spare_field,
}

test "it writes the fitted directory, the queue and the worksheet" with scenarios {
  with_inputs(two_addresses, () => {
    expect run_command(plain_command)
      == CommandResult { stdout: "1 fitted, 1 queued for hand editing\n" }
    expect read_file("out/fitted.csv")
      == "id,recipient,building,unit,street,town,spare1\n1,AL,,,1 HIGH ST,HAM 12345,\n"
    queued = `"2","Bo 2 High St Rye 12345","unknown_town",`
      + `"""BO 2 HIGH ST RYE"" doesn't end in a listed town"`
    expect read_file("out/queue.csv") == "\u{feff}id,address,reason,detail\n{queued}\n"
    expect read_file("out/names.csv") == "\u{feff}field,town,name,spelling,queued\n"
  })
}

test "bad input is reported, and nothing is written" with scenarios {
  with_inputs(two_addresses, () => {
    write_file("latin1", [u8(0xe9)])
    expect run_command("x --rules rules.txt --out out") == refused(2, "x: no such file or folder")
    expect run_command("a.csv --rules a.csv --out out")
      == refused(2, "a.csv, line 1: expected a heading, such as [fields]")
    expect run_command("rules.txt --rules rules.txt --out out")
      == refused(2, "rules.txt, line 1: the header needs the columns id and address")
    expect run_command("latin1 --rules rules.txt --out out").exit_code == 2
    expect run_command("a.csv --out out").exit_code == 2
    expect read_file("out/fitted.csv") is none
  })
}

test "a spellings file that can't be read is reported, and nothing is written" with scenarios {
  with_inputs(two_addresses, () => {
    command = "{plain_command} --spellings"
    write_file("latin1", [u8(0xe9)])
    expect run_command("{command} x") == refused(2, "x: no such file or folder")
    expect run_command("{command} a.csv")
      == refused(2, "a.csv, line 1: the header needs the column field")
    expect run_command("{command} latin1").exit_code == 2
    expect files_in("out") == [none, none, none]
  })
}

test "neither an earlier queue nor an input is overwritten" with scenarios {
  with_inputs(two_addresses, () => {
    expect run_command(plain_command).exit_code == 0
    write_file("out/queue.csv", "half edited")
    expect run_command(plain_command) == refused(3, "out is already there: name a new folder")
    expect run_command("a.csv --rules rules.txt --out a.csv")
      == refused(3, "a.csv is already there: name a new folder")
    expect read_file("out/queue.csv") == "half edited"
    expect read_file("a.csv") == "id,address\n{two_addresses.listed}"
  })
}

test "the working folder is refused, and the user is told what to do" with scenarios {
  with_inputs(two_addresses, () => {
    expect run_command("a.csv --rules rules.txt --out .")
      == refused(3, "the output can't go in . itself: name a new folder")
    expect read_file("fitted.csv") is none and read_file("queue.csv") is none
  })
}

test "whatever fails, all three files are written or none is" with scenarios {
  with_inputs(two_addresses, () => check_all_or_nothing(plain_command))
}

test "two runs into one folder don't mix their files" with scenarios {
  with_inputs(two_addresses, () => {
    write_file("empty.csv", "id,address\n")
    check_concurrent(plain_command, "empty.csv --rules rules.txt --out out", busy: ["in progress"])
  })
}

test "a repeated id refuses the file, and nothing is written" with scenarios {
  listed = """
    a,"1 High St, Ham TW10 5EE"
    b,"2 High St, Ham TW10 5EE"
    a,"3 High St, Ham TW10 5EE"
    """
  with_inputs(Inputs { listed }, () => {
    expect run_command(plain_command) == refused(2, "a.csv, line 4: the id a is also on line 2")
    expect files_in("out") == [none, none, none]
  })
}

// Shortening.

test "neighbors that would shrink to one name are shortened differently, or queued" with scenarios {
  listed = """
    1,"Old Harbourside House, 1 High St, Ham TW10 5EE"
    2,"New Harbourside House, 1 High St, Ham TW10 5EE"
    3,"Old Harbourside House, 2 High St, Ham TW10 5EE"
    4,"1 The Old Millpond Road, Ham TW10 5EE"
    5,"1 Old Millpond Road, Ham TW10 5EE"
    6,"1 Millpond Road, Ham TW10 5EE"
    7,"100 New Millpond Road, Ham TW10 5EE"
    """
  with_inputs(Inputs { listed }, () => {
    check_run("5 fitted, 2 queued for hand editing\n", [
      "2,,HARBOURSIDE HO,,1 HIGH ST,HAM TW10 5EE",
      "3,,HARBOURSIDE HO,,2 HIGH ST,HAM TW10 5EE",
      "4,,,,1 THE MILLPOND RD,HAM TW10 5EE",
      "5,,,,1 OLD MILLPOND RD,HAM TW10 5EE",
      "6,,,,1 MILLPOND ROAD,HAM TW10 5EE",
    ])
  })
}

test "an address is queued if two of its names need the one spare field" with scenarios {
  listed = """
    1,"Evangeline Hartley Montgomery, 1 Featherstone Bridge Road, Ham TW10 5EE"
    2,"Evangeline Hartley Montgomery, 1 High St, Ham TW10 5EE"
    3,"Al, 2 Featherstone Bridge Road, Ham TW10 5EE"
    """
  with_inputs(Inputs { listed, more_rules: spare_field }, () => {
    check_run("2 fitted, 1 queued for hand editing\n", [
      "2,EVANGELINE HARTLEY,,,1 HIGH ST,HAM TW10 5EE,R:MONTGOMERY",
      "3,AL,,,2 FEATHERSTONE,HAM TW10 5EE,S:BRIDGE ROAD",
    ])
  })
}

// Hand spellings.

test "a street is spelled once for its town, and may continue in a spare field" with scenarios {
  listed = """
    1,"4 Featherstonehaugh Way, Ham TW10 5EE"
    2,6 featherstonehaugh way ham tw105ee
    3,"1000A Featherstonehaugh Way, Ham TW10 5EE"
    4,"8 Featherstonehaugh Way, Ashford TN23 1AA"
    5,"1 Mill Road, Ham TW10 5EE"
    """
  spellings = """
    street,ham,Featherstonehaugh Way,Fthrstnhgh Way
    street,Ham,Featherstonehaugh Way,Fthrstnhgh Way
    street,Ham,Nowhere Road,Nwhr Rd
    street,Ashford,Featherstonehaugh Way,
    """
  with_inputs(Inputs { listed, spellings, more_rules: spare_field }, () => {
    check_hand_run("4 fitted, 1 queued for hand editing\n1 of 2 hand spellings used\n", [
      "1,,,,4 FTHRSTNHGH,HAM TW10 5EE,S:WAY",
      "2,,,,6 FTHRSTNHGH,HAM TW10 5EE,S:WAY",
      "3,,,,1000A FTHRSTNHGH,HAM TW10 5EE,S:WAY",
      "5,,,,1 MILL ROAD,HAM TW10 5EE,",
    ])
  })
}

test "an address that has no room for its hand spelling is queued" with scenarios {
  listed = """
    1,"4 Featherstonehaugh Rd, Ham TW10 5EE"
    2,"112 Featherstonehaugh Road, Ham TW10 5EE"
    3,"1 Mill Road, Ham TW10 5EE"
    4,"2 Mill Road, Kingston upon Thames KT12 4DD"
    """
  spellings = """
    street,Ham,Featherstonehaugh Road,Fthrstnhgh Road
    street,Ham,Mill Rd,The Long Mill Road
    town,Kingston upon Thames,,Kingston
    """
  with_inputs(Inputs { listed, spellings }, () => {
    check_hand_run("2 fitted, 2 queued for hand editing\n2 of 3 hand spellings used\n", [
      "1,,,,4 FTHRSTNHGH ROAD,HAM TW10 5EE",
      "4,,,,2 MILL ROAD,KINGSTON KT12 4DD",
    ])
  })
}

test "a hand spelling can't take a neighbor's name" with scenarios {
  listed = """
    1,"1 Gloucestershire Road, Ham TW10 5EE"
    2,"2 Gloucester Road, Ham TW10 5EE"
    3,"3 Gloucester Road, Ham TW10 5EE"
    4,"1 Gloucestershire Road, Ashford TN23 1AA"
    """
  spellings = """
    street,Ham,Gloucestershire Road,Gloucester Rd
    street,"Ashford, Kent",Gloucestershire Road,Gloucester Rd
    """
  with_inputs(Inputs { listed, spellings }, () => {
    check_hand_run("3 fitted, 1 queued for hand editing\n1 of 2 hand spellings used\n", [
      "2,,,,2 GLOUCESTER ROAD,HAM TW10 5EE",
      "3,,,,3 GLOUCESTER ROAD,HAM TW10 5EE",
      "4,,,,1 GLOUCESTER RD,ASHFORD TN23 1AA",
    ])
  })
}

test "a hand spelling beats an automatic one" with scenarios {
  listed = """
    1,"1 Old Gloucester Road, Ham TW10 5EE"
    2,"2 Old Gloucester Road, Ham TW10 5EE"
    3,"5 New Gloucester Road, Ham TW10 5EE"
    4,"1 Old Gloucester Road, Ashford TN23 1AA"
    5,"2 Old Gloucester Road, Ashford TN23 1AA"
    6,"5 New Gloucester Road, Ashford TN23 1AA"
    """
  spellings = """
    street,Ham,New Gloucester Road,Gloucester Rd
    street,Ashford,New Gloucester Road,Nw Gloucester Rd
    """
  with_inputs(Inputs { listed, spellings }, () => {
    check_hand_run("4 fitted, 2 queued for hand editing\n2 of 2 hand spellings used\n", [
      "3,,,,5 GLOUCESTER RD,HAM TW10 5EE",
      "4,,,,1 GLOUCESTER ROAD,ASHFORD TN23 1AA",
      "5,,,,2 GLOUCESTER ROAD,ASHFORD TN23 1AA",
      "6,,,,5 NW GLOUCESTER RD,ASHFORD TN23 1AA",
    ])
  })
}

test "two recipients at one door can't share a hand spelling" with scenarios {
  listed = """
    1,"Wilkinson Engineering Company, 9 Mill Road, Ham TW10 5EE"
    2,"Wilkinson England Company, 9 Mill Road, Ham TW10 5EE"
    3,"Wilkinson Engineering Company, 11 Mill Road, Ham TW10 5EE"
    """
  spellings = """
    recipient,Ham,Wilkinson Engineering Company,Wilkinson Eng Co
    recipient,Ham,Wilkinson England Company,Wilkinson Eng. Co.
    """
  with_inputs(Inputs { listed, spellings }, () => {
    check_hand_run("1 fitted, 2 queued for hand editing\n1 of 2 hand spellings used\n", [
      "3,WILKINSON ENG CO,,,11 MILL ROAD,HAM TW10 5EE",
    ])
  })
}

test "a joined unit's spelling is spaced, and a later run leaves those files alone" with scenarios {
  listed = """
    1,"Flat 2, 1 High St, Ham TW10 5EE"
    2,"Flat2, 3 High St, Ham TW10 5EE"
    """
  spellings = """
    unit,Ham,Flat-2,Apt2
    """
  with_inputs(Inputs { listed, spellings }, () => {
    check_hand_run("2 fitted, 0 queued for hand editing\n1 of 1 hand spellings used\n", [
      "1,,,APT 2,1 HIGH ST,HAM TW10 5EE",
      "2,,,APT 2,3 HIGH ST,HAM TW10 5EE",
    ])

    written = files_in("out")
    expect run_command(plain_command) == refused(3, "out is already there: name a new folder")
    expect files_in("out") == written
  })
}

test "a spelling that shortens a unit's number refuses the file" with scenarios {
  listed = """
    1,"Flat 12B, 9 Mill Road, Ham TW10 5EE"
    """
  spellings = """
    street,Ham,Mill Road,Ml Rd
    unit,Ham,Flat 12B,F 12
    """
  with_inputs(Inputs { listed, spellings }, () => {
    expect run_command(hand_command)
      == refused(2, "s.csv, line 3: the spelling drops, changes or moves 12B")
    expect read_file("out/fitted.csv") is none
  })
}

test "a second spelling of one name refuses the file" with scenarios {
  listed = """
    1,"9 Mill Road, Ashford TN23 1AA"
    """
  spellings = """
    street,Ashford,Mill Road,Ml Rd
    street,Ham,Mill Road,Mll Rd
    street,"Ashford, Kent",mill rd.,Mll Rd
    """
  with_inputs(Inputs { listed, spellings }, () => {
    expect run_command(hand_command)
      == refused(2, "s.csv, line 4: \"MILL RD\" is already spelled \"ML RD\"")
    expect read_file("out/fitted.csv") is none
  })
}

test "a spelling that drops a block's letter refuses the file" with scenarios {
  spellings = """
    building,Ham,John F Kennedy House,JFK Hse
    building,Ham,Block D,Blk D
    building,Ham,Block C,Blk
    """
  with_inputs(Inputs { listed: `1,"Block C, 5 Mill Road, Ham TW10 5EE"`, spellings }, () => {
    expect run_command(hand_command)
      == refused(2, "s.csv, line 4: the spelling drops, changes or moves C")
    expect read_file("out/fitted.csv") is none
  })
}

// Listed letters.

const accented = """
  1,"Zoé Müller, 4 Mill Road, Ham TW10 5EE"
  2,"12 Grünmühlen Way, Ham TW10 5EE"
  3,"12 Grünmühlen Road, Ham TW10 5EE"
  4,"12 Südbrücken Way, Ham TW10 5EE"
  5,"12 Sølvbjørnen Way, Ham TW10 5EE"
  """

test "a second replacement, or one for a plain letter, refuses the rules" with scenarios {
  (lines, message) = each(
    ("Ü = UE\nÉ = E\nü = U", "line 4: ü is already written UE"),
    ("É = E\nW = VV", `line 3: expected one letter other than A to Z, but found "W"`),
  )
  with_inputs(Inputs { listed: accented, more_rules: "[letters]\n{lines}\n" }, () => {
    expect run_command(plain_command) == refused(2, "rules.txt, {message}")
    expect read_file("out/fitted.csv") is none
  })
}

const letter_lines = "[letters]\nÉ = E\nü = ue\nÜ = UE\nß = SS\n"

test "listed letters are written plain, and the queue and worksheet keep them" with scenarios {
  with_inputs(Inputs { listed: accented, more_rules: letter_lines }, () => {
    check_run("3 fitted, 2 queued for hand editing\n", [
      "1,ZOE MUELLER,,,4 MILL ROAD,HAM TW10 5EE",
      "3,,,,12 GRUENMUEHLEN RD,HAM TW10 5EE",
      "5,,,,12 SØLVBJØRNEN WAY,HAM TW10 5EE",
    ])
    expect rows_of("out/queue.csv")[0].contains("12 Grünmühlen Way, Ham TW10 5EE")
    expect rows_of("out/names.csv")
      == ["street,HAM,GRÜNMÜHLEN WAY,,1", "street,HAM,SÜDBRÜCKEN WAY,,1"]
  })
}

test "those addresses all fit without the section, or with a spare field" with scenarios {
  (more_rules, row) = each(
    ("", "2,,,,12 GRÜNMÜHLEN WAY,HAM TW10 5EE"),
    ("{spare_field}{letter_lines}", "2,,,,12 GRUENMUEHLEN,HAM TW10 5EE,S:WAY"),
  )
  with_inputs(Inputs { listed: accented, more_rules }, () => {
    expect run_command(plain_command)
      == CommandResult { stdout: "5 fitted, 0 queued for hand editing\n" }
    expect rows_of("out/fitted.csv")[1] == row
  })
}

test "hand spellings are written plain, but ids aren't, and towns match as before" with scenarios {
  listed = """
    1,"4 Featherstonehaugh Way, Ham TW10 5EE"
    2,"12 Featherstonehaugh Way, Ham TW10 5EE"
    É3,"1 Mill Road, Orléans TW11 5EE"
    4,"2 Mill Road, Orleans TW11 5EE"
    """
  spellings = """
    street,Ham,Featherstonehaugh Way,Fthrstnhügh Way
    street,Orléans,Mill Road,Mll Rd
    """
  with_inputs(Inputs { listed, spellings, more_rules: letter_lines }, () => {
    check_hand_run("2 fitted, 2 queued for hand editing\n2 of 2 hand spellings used\n", [
      "1,,,,4 FTHRSTNHUEGH WAY,HAM TW10 5EE",
      "É3,,,,1 MLL RD,ORLEANS TW11 5EE",
    ])
    expect rows_of("out/names.csv")
      == ["street,HAM,FEATHERSTONEHAUGH WAY,FTHRSTNHÜGH WAY,1", "street,ORLÉANS,MILL ROAD,MLL RD,0"]
  })
}

// How an address is read.

test "a town with a comma in it needs none before it" with scenarios {
  listed = """
    1,"123 Main St Springfield, IL 62704"
    2,"12 Broadway Albany, New York 12207"
    3,"1 High Street West, Ham TW10 5EE"
    """
  spellings = """
    street,"Albany, New York",Broadway,Bway
    street,Ham,High Street West,High St W
    """
  stdout = "3 fitted, 0 queued for hand editing\n2 of 2 hand spellings used\n"
  with_inputs(Inputs { listed, spellings }, () => {
    check_hand_run(stdout, [
      "1,,,,123 MAIN ST,SPRINGFIELD IL 62704",
      "2,,,,12 BWAY,ALBANY NEW YORK 12207",
      "3,,,,1 HIGH ST W,HAM TW10 5EE",
    ])
  })
}

test "a street before such a town is kept from its neighbors" with scenarios {
  listed = """
    1,"1 Old Gloucester Road, Ashford TN23 1AA"
    2,"1 Gloucester Road Ashford, Kent TN23 1AA"
    3,"2 Gloucester Road Ashford, Kent TN23 1AA"
    """
  with_inputs(Inputs { listed }, () => {
    check_run("2 fitted, 1 queued for hand editing\n", [
      "2,,,,1 GLOUCESTER ROAD,ASHFORD TN23 1AA",
      "3,,,,2 GLOUCESTER ROAD,ASHFORD TN23 1AA",
    ])
  })
}

test "a district isn't taken for the street, with the real one in the recipient" with scenarios {
  listed = """
    1,"Ann Lee, 12 Mill Dr, Mill Hill, Ham TW10 5EE"
    2,"16 Mill Dr, Mill Hill, Ham TW10 5EE"
    3,"Ann 12 High St, Mill Hill, Ham TW10 5EE"
    4,"Dr Ann Lee, 14 Mill Dr, Ham TW10 5EE"
    5,"Ann Lee, 4 Rose Court, High Street, Ham TW10 5EE"
    6,"21 Mill Street Ltd, 21 Mill Street, Ham TW10 5EE"
    """
  with_inputs(Inputs { listed }, () => {
    check_run("3 fitted, 3 queued for hand editing\n", [
      "4,DR ANN LEE,,,14 MILL DR,HAM TW10 5EE",
      "5,ANN LEE,4 ROSE COURT,,HIGH STREET,HAM TW10 5EE",
      "6,21 MILL STREET LTD,,,21 MILL STREET,HAM TW10 5EE",
    ])
  })
}

test "a lettered county road isn't taken for another road" with scenarios {
  listed = """
    1,"1 County Road E, Ham TW10 5EE"
    2,"1 County Road East, Ham TW10 5EE"
    3,"1 County Road E, Ashford TN23 1AA"
    4,"2 High Street E, Ham TW10 5EE"
    5,"3 High Street East, Ham TW10 5EE"
    """
  with_inputs(Inputs { listed }, () => {
    check_run("4 fitted, 1 queued for hand editing\n", [
      "2,,,,1 COUNTY ROAD EAST,HAM TW10 5EE",
      "3,,,,1 COUNTY ROAD E,ASHFORD TN23 1AA",
      "4,,,,2 HIGH STREET EAST,HAM TW10 5EE",
      "5,,,,3 HIGH STREET EAST,HAM TW10 5EE",
    ])
  })
}

test "a street's initial isn't taken for the house number's letter" with scenarios {
  listed = """
    1,"123 J F Kennedy Road, Ham TW10 5EE"
    2,"Rose House, J F Kennedy Road, Ham TW10 5EE"
    3,"5 C S Lewis Rd, Ham TW10 5EE"
    4,"7 South Lewis Rd, Ham TW10 5EE"
    5,"12 A Mill Road, Ham TW10 5EE"
    6,"14 Mill Road, Ham TW10 5EE"
    7,"6 W Main St, Ham TW10 5EE"
    8,"Rose House, W Main St, Ham TW10 5EE"
    9,"12 K Street, Ham TW10 5EE"
    10,"Rose House, K Street, Ham TW10 5EE"
    11,"1 J F Kennedy Road, Ashford TN23 1AA"
    12,"123 J F Kennedy Road, Ashford TN23 1AA"
    13,"5 C S Lewis Rd, Ashford TN23 1AA"
    """
  with_inputs(Inputs { listed }, () => {
    check_run("11 fitted, 2 queued for hand editing\n", [
      "2,,ROSE HOUSE,,J F KENNEDY ROAD,HAM TW10 5EE",
      "4,,,,7 SOUTH LEWIS RD,HAM TW10 5EE",
      "5,,,,12 A MILL ROAD,HAM TW10 5EE",
      "6,,,,14 MILL ROAD,HAM TW10 5EE",
      "7,,,,6 W MAIN ST,HAM TW10 5EE",
      "8,,ROSE HOUSE,,W MAIN ST,HAM TW10 5EE",
      "9,,,,12 K STREET,HAM TW10 5EE",
      "10,,ROSE HOUSE,,K STREET,HAM TW10 5EE",
      "11,,,,1 J F KENNEDY RD,ASHFORD TN23 1AA",
      "12,,,,123 J F KENNEDY RD,ASHFORD TN23 1AA",
      "13,,,,5 C S LEWIS RD,ASHFORD TN23 1AA",
    ])
  })
}

test "a street with an initial doesn't miss its hand spelling" with scenarios {
  listed = """
    1,"1 J F Kennedy Road, Ham TW10 5EE"
    2,"3 J F Kennedy Road, Ham TW10 5EE"
    3,"5 J.F. Kennedy Road, Ashford TN23 1AA"
    """
  spellings = """
    street,Ham,J F Kennedy Road,JFK Rd
    street,Ashford,J.F. Kennedy Road,JFK Rd
    """
  stdout = "1 fitted, 2 queued for hand editing\n1 of 2 hand spellings used\n"
  with_inputs(Inputs { listed, spellings }, () => {
    check_hand_run(stdout, ["3,,,,5 JFK RD,ASHFORD TN23 1AA"])
  })
}

test "a unit that's joined to its number is filed as the unit" with scenarios {
  listed = """
    1,"Mrs Ann Lee Flat-2, 12 High Street, Ham TW10 5EE"
    2,"Flat:3, 12 High Street, Ham TW10 5EE"
    3,"Ann, 14 High Street Apt4, Ham TW10 5EE"
    4,"Apt(5), 14 High Street, Ham TW10 5EE"
    5,"Ann, Flat-B, 16 High Street, Ham TW10 5EE"
    6,"Unit4 Ltd, 18 High Street, Ham RM1 1AA"
    """
  spellings = """
    unit,Ham,Flat 2,Fl 2
    unit,Ham,Flat 3,Fl 3
    unit,Ham,Apartment 4,Ap 4
    unit,Ham,Apartment 5,Ap 5
    unit,Ham,Flat B,Fl B
    recipient,Ham,Unit4 Ltd,Unit4 UK
    """
  stdout = "6 fitted, 0 queued for hand editing\n6 of 6 hand spellings used\n"
  with_inputs(Inputs { listed, spellings }, () => {
    check_hand_run(stdout, [
      "1,MRS ANN LEE,,FL 2,12 HIGH STREET,HAM TW10 5EE",
      "2,,,FL 3,12 HIGH STREET,HAM TW10 5EE",
      "3,ANN,,AP 4,14 HIGH STREET,HAM TW10 5EE",
      "4,,,AP 5,14 HIGH STREET,HAM TW10 5EE",
      "5,ANN,,FL B,16 HIGH STREET,HAM TW10 5EE",
      "6,UNIT4 UK,,,18 HIGH STREET,HAM RM1 1AA",
    ])
  })
}

test "the word lists decide which part is a recipient and which is a building" with scenarios {
  listed = """
    1,"Dr Gregory House, 1 High St, Ham TW10 5EE"
    2,"Mr Lee Rose House 2 High St, Ham TW10 5EE"
    3,"Block C, Acme Ltd, 3 High St, Ham TW10 5EE"
    4,"Ann Lee, Dunroamin, High St, Ham TW10 5EE"
    5,"Rose House 12, High St, Ham TW10 5EE"
    6,"Block 12, High St, Ham TW10 5EE"
    """
  spellings = """
    recipient,Ham,Dr Gregory House,Dr G House
    building,Ham,Block C,Blk C
    recipient,Ham,Acme Ltd,Acme
    building,Ham,Dunroamin,Dunrmn
    recipient,Ham,Block 12,Blk 12
    """
  with_inputs(Inputs { listed, spellings }, () => {
    check_hand_run("4 fitted, 2 queued for hand editing\n4 of 5 hand spellings used\n", [
      "1,DR G HOUSE,,,1 HIGH ST,HAM TW10 5EE",
      "3,ACME,BLK C,,3 HIGH ST,HAM TW10 5EE",
      "4,ANN LEE,DUNRMN,,HIGH ST,HAM TW10 5EE",
      "6,,BLOCK 12,,HIGH ST,HAM TW10 5EE",
    ])
  })
}

test "a street may start with its street word or a number, or end in its own number"
    with scenarios {
  listed = """
    1,"1 Avenue of the Americas, Ham TW10 5EE"
    2,"PO Box 123, Ham TW10 5EE"
    3,"12 Highway 61, Ham TW10 5EE"
    4,"12 Highway 61 Petersham, Ham TW10 5EE"
    5,"12 Tower Bridge Road, Ham TW10 5EE"
    6,"12 Rose House High St, Ham TW10 5EE"
    7,"12 ½ High St, Ham TW10 5EE"
    8,"7 42 Street, Ham TW10 5EE"
    """
  with_inputs(Inputs { listed }, () => {
    check_run("5 fitted, 3 queued for hand editing\n", [
      "1,,,,1 AVE OF AMERICAS,HAM TW10 5EE",
      "2,,,,PO BOX 123,HAM TW10 5EE",
      "3,,,,12 HIGHWAY 61,HAM TW10 5EE",
      "5,,,,12 TOWER BRIDGE RD,HAM TW10 5EE",
      "8,,,,7 42 STREET,HAM TW10 5EE",
    ])
  })
}

test "a street that's only guessed can show an initial, and keeps its name" with scenarios {
  listed = """
    1,"1 J F Kennedy Road, Ham TW10 5EE"
    2,"Rose House, J F Kennedy Road, Petersham, Ham TW10 5EE"
    3,"1 J F Kennedy Road, Ashford TN23 1AA"
    4,"3 J F Kennedy Road, Petersham, Ashford TN23 1AA"
    5,"5 Old Gloucester Road, Ham TW10 5EE"
    6,"2 Gloucester Road, Petersham, Ham TW10 5EE"
    7,"5 Old Gloucester Road, Ashford TN23 1AA"
    """
  with_inputs(Inputs { listed }, () => {
    check_run("2 fitted, 5 queued for hand editing\n", [
      "3,,,,1 J F KENNEDY ROAD,ASHFORD TN23 1AA",
      "7,,,,5 GLOUCESTER ROAD,ASHFORD TN23 1AA",
    ])
  })
}
