import ./rulebook
import ./samples { example_rules }

fn complaint(text: Str) -> Text {
  _ = read_records(text) catch e { return "{e.line}: {e.message}" }
  "accepted"
}

test "the columns are found by name, and an address may have several lines" {
  expect read_records("\u{feff}Address,route, ID\r\n\"a,\nb\",9,x\r\n")
    == [Record { id: "x", address: "a,\nb" }]
}

test "a file that can't be trusted is refused" {
  expect complaint(each("", "id,street\n")) == "1: the header needs the columns id and address"
  expect complaint("id,address\n1,a\n2,b\n1,c\n") == "4: the id 1 is also on line 2"
  expect complaint("id,address\n ,a\n") == "2: the id is missing"
  expect complaint("id,address\n1,12 High St, Ham\n").starts_with("2: ")
}

test "each row has every column, and a queued address can't run as a formula" {
  records = read_records("id,address\n\"a,b\",Al 1 High St Ham 12345\nc,=1+1\n")
  fitted = fitting.fit(rulebook.parse(example_rules), records)
  expect fitted_sheet(fitted.directory)
    == "id,recipient,building,unit,street,town,spare1\n\"a,b\",AL,,,1 HIGH ST,HAM 12345,\n"
  expect csv.rows(queue_sheet(fitted.queue), ',') == [
    ["id", "address", "reason", "detail"],
    ["c", "'=1+1", "no_postal_code", "the address doesn't end in a postal code"],
  ]
}
