import ./hand { HandSpelling }
import ./rulebook
import ./samples { example_rules }

fn complaint(text: Str) -> Text {
  _ = read_records(text) catch e { return "{e.line}: {e.message}" }
  "accepted"
}

test "the columns are found by name, and an address may have several lines" {
  expect read_records("\u{feff}Address,route, ID\r\n\"a,\nb\",9,x\r\n")
    == [Record { id: "x", address: "a,\nb" }]
}

test "a file that can't be trusted is refused" {
  expect complaint(each("", "id,street\n")) == "1: the header needs the columns id and address"
  expect complaint("id,address\n1,a\n2,b\n1,c\n") == "4: the id 1 is also on line 2"
  expect complaint("id,address\n ,a\n") == "2: the id is missing"
  expect complaint("id,address\n1,12 High St, Ham\n").starts_with("2: ")
}

test "each row has every column, and a queued address can't run as a formula" {
  records = read_records("id,address\n\"a,b\",Al 1 High St Ham 12345\nc,=1+1\n")
  fitted = fitting.fit(rulebook.parse(example_rules), records)
  expect fitted_sheet(fitted.directory)
    == "id,recipient,building,unit,street,town,spare1\n\"a,b\",AL,,,1 HIGH ST,HAM 12345,\n"
  expect csv.rows(queue_sheet(fitted.queue), ',') == [
    ["id", "address", "reason", "detail"],
    ["c", "'=1+1", "no_postal_code", "the address doesn't end in a postal code"],
  ]
}

const spellings_header = "field,town,name,spelling\n"

// Shows each spelling that's read, or why the file is refused.
fn spellings_read(rows: Str, header: Str = spellings_header) -> Text {
  rules = rulebook.parse(example_rules) catch _ { panic("the example is valid") }
  found = read_spellings(rules, header + rows) catch e { return "{e.line}: {e.message}" }
  found.by_name
    .map((_, given) => {
      HandSpelling { name, spelling, .. } = given
      "{name.field.name}|{name.town.join(" ")}|{name.words.join(" ")}|{spelling.join(" ")}"
    })
    .join("; ")
}

test "a spelling's columns are found by name, and its cells are read as an address is" {
  header = "\u{feff}Spelling,note, Name,TOWN,field\r\n"
  expect spellings_read("St. J's-Wd,x,St John's Wood,\"ashford, kent\", Street\r\n", header)
    == "street|ASHFORD|ST JOHNS WOOD|ST JS WD"
  expect spellings_read("street,W. Ham,W.42nd Street,W.42nd\n")
    == "street|WEST HAM|W 42ND STREET|W 42ND"
  expect spellings_read("town,St Albans,{each("", "St Albans", "Ham 9")},Albans\n")
    == "town|SAINT ALBANS|SAINT ALBANS|ALBANS"
}

test "a row with a blank spelling is ignored, whatever else it has" {
  expect spellings_read("lane,Rye,,{each("", " ", "\u{a0}", "-")}\n") == ""
}

test "a spellings file that can't be understood is refused, with the line" {
  expect spellings_read("", header: "") == "1: the header needs the column field"
  expect spellings_read("", header: "field,town,spelling\n")
    == "1: the header needs the column name"
  expect spellings_read(each("street,Ham,Mill Rd\n", "street,Ham,Mill Rd,\"Ml\n"))
    .starts_with("2: ")
  expect spellings_read("street,Ham,\"Mill\nRd\",Ml\n\nspare,Ham,Al,A\n")
    == "5: there's no field called \"spare\""
  expect spellings_read("street,Rye,Mill Rd,Ml\n") == "2: \"Rye\" isn't a listed town"
  expect spellings_read("town,,Ham,Hm\n") == "2: \"\" isn't a listed town"
  expect spellings_read("street,Ham,{each("", "...")},Ml\n") == "2: the name is missing"
}

test "a name may have one spelling in each field of each town" {
  first = "street,Ashford,Mill Road,Ml Rd\n"
  expect spellings_read(first + "street,\"Ashford, Kent\",mill rd.,ML RD.\n")
    == "street|ASHFORD|MILL ROAD|ML RD"
  expect spellings_read(first + "street,Ashford Kent,Mill Rd,Ml Road\n")
    == "3: \"MILL RD\" is already spelled \"ML RD\""
  others = each("street,Ham,Mill Road,Mll\n", "building,Ashford,Mill Road,Mll\n")
  expect spellings_read(first + others).count("; ") == 1
}
