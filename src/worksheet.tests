import csv
import random
import ./drawing { one_of }
import ./fitting { Record }
import ./layout { Layout }
import ./rulebook { Rulebook }
import ./samples { example_rules, with_spellings }
import ./sheets

const tight = Layout { recipient: 6, building: 6, unit: 4, street: 10, town: 14 }

// The lines of names.csv, below its header.
fn lines(addresses: [Str], by_hand: Str = "") -> List<Text> {
  rules = with_spellings(Rulebook { ..rulebook.parse(example_rules), layout: tight }, by_hand)
  records = List.filled_by(addresses.size, at => Record { id: "{at}", address: addresses[at] })
  sheets.names_sheet(items(fitting.fit(rules, records))).lines()[1..].map(line => copy line)
}

test "the largest count comes first, and then the field, town and name" {
  expect lines([
    "Apt 12345, 1 Mill Rd, Ham 11111",
    "1 Mill Rd, Kingston-upon-Thames 11111",
    "1 Windmill Rd, Ham 11111",
    "1 Treadmill Rd, Ham 11111",
    "1 Windmill Rd, Ashford, Kent 11111",
    "Dorothea, 1 Mill Rd, Ham 11111",
    "Windmill House, 1 Mill Rd, Ham 11111",
    "1 Windmill Rd, W. Ham 11111",
    "2 Windmill Road, West Ham 11111",
  ])
    == [
      "street,WEST HAM,WINDMILL ROAD,,2",
      "building,HAM,WINDMILL HOUSE,,1",
      "recipient,HAM,DOROTHEA,,1",
      "street,ASHFORD,WINDMILL RD,,1",
      "street,HAM,TREADMILL RD,,1",
      "street,HAM,WINDMILL RD,,1",
      "town,KINGSTON UPON THAMES,KINGSTON UPON THAMES,,1",
      "unit,HAM,APT 12345,,1",
    ]
}

test "a name has one row in its town, however it's typed at each door" {
  (short, full) = ("Windmill Ho, 1 Mill Rd, Ham 11111", "Windmill House, 2 High St, Ham 11111")
  expect lines(each([short, full], [full, short])) == ["building,HAM,WINDMILL HOUSE,,2"]
}

test "a clash is counted for the name that's queued, and not for its neighbor" {
  expect lines(["1 Old Mill Road, Ham 11111", "1 Mill Road, Ham 11111"])
    == ["street,HAM,OLD MILL ROAD,,1"]
}

test "no name is listed for an address that's queued for its reading" {
  expect lines([
    "1 Windmill Road, Ham",
    "1 Windmill Road, Ham 11111".pad_end(501),
    "Dorothea, 1 N Road, Ham 11111",
    "1 North Road, Ham 11111",
  ]).is_empty()
}

test "a name can't run as a formula" {
  expect lines(["=Dorothea, 1 Mill Rd, Ham 11111"])[0].contains("'=DOROTHEA")
}

test "each hand spelling has a row, whether it's used, blamed or covers nothing" {
  by_hand = """
    street,Ham,Windmill Rd,Wndml Rd
    street,"Ashford, Kent",Nowhere Road,Nwhr Rd.
    street,Ham,High Street,
    town,Ham,,Hm
    """
  expect lines(["1 Windmill Road, Ham 11111", "10 Windmill Road, Ham 11111"], by_hand) == [
    "street,HAM,WINDMILL RD,WNDML RD,1",
    "street,ASHFORD,NOWHERE ROAD,NWHR RD,0",
    "town,HAM,HAM,HM,0",
  ]
}

const scraps: List<Text> = [
  "Flat", "No", "W", "b", "4", "12", "é", "ŉ", ".", ".", ".", " ", " ", "-", "'", "(", ")", "=",
  "+", "#", ":", ",", "\"",
]

fn odd_text(edit rng: random.Rng) -> Text {
  List.filled_by(1 + rng.below(9), _ => one_of(edit rng, scraps)).join("")
}

test "the worksheet gives back the same hand spellings, however they're punctuated" (seed: u64) {
  var rng = random.new(seed)
  plain = rulebook.parse(example_rules)
  for _ in 0..100 {
    var row = csv.Writer.for_programs(',')
    name = odd_text(edit rng)
    row.write_row([["unit", "street"][rng.below(2)], "Ham", name, "{odd_text(edit rng)} {name}"])
    rules = with_spellings(plain, row.take_text()) catch _ { continue }
    sheet = sheets.names_sheet(items(fitting.fit(rules, [])))
    expect sheets.read_spellings(plain, sheet).by_name == rules.hand_spellings.by_name
  }
}

test "a name from the worksheet covers the address that it's from" {
  address =
    each("Apt.No.12345, 1 Mill Rd", "Al, E.12 Windmill Road", "1 W.42nd Street") + ", Ham 11111"
  [line] = lines([address]) else panic("it's too long")
  name = line.split(',').get(2) else ""
  expect lines([address], line.replace(",,1", ",{name}")) == [line.replace(",,1", ",{name},1")]
}
