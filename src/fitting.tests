import ./layout { Layout }
import ./samples { fitted, roomy }

test "an address of more than 500 characters, as it's given, is queued" {
  addresses = [499, 500, 501].map(length => "Zoë, {length} Mill Lane Ham 11111".pad_end(length))
  expect fitted(roomy, addresses.map(text => text[..])) == [
    "ZOË|499 MILL LANE|HAM 11111",
    "ZOË|500 MILL LANE|HAM 11111",
    "too_long: the address has more than 500 characters",
  ]
}

test "an address that's too long to read keeps no names from its neighbors" {
  long = "2 North Road, Ham{each("", " 11111")}".pad_end(501)
  other = each("5 Old North Road, Ham 11111", "5 N Road, Ham 11111")
  layout = Layout { ..roomy, street: 10 }
  expect fitted(layout, [other, long])[0] == fitted(layout, [other])[0]
}

test "a row that would look like another is queued" {
  expect problem_for(:same_as("0"))
    == Problem { reason: :clash, detail: "it would look the same as 0" }
}

test "a duplicate is accepted, and an address that can't be split keeps its place" {
  expect fitted(roomy, ["1 High St Ham 11111", "?", "1 high st., ham, 11111"]) == [
    "1 HIGH ST|HAM 11111",
    "no_postal_code: the address doesn't end in a postal code",
    "1 HIGH ST|HAM 11111",
  ]
  expect fitted(roomy, []).is_empty()
}
