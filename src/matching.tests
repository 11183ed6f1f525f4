// Each name's wishes are the letters of one word.
fn shares(wishes: Str) -> Text {
  lists = wishes.words().map(word => word.chars.map(c => "{c}"))
  var held: List<Text> = List.filled(lists.size, "-")
  for key, name in share_out(lists) { held[name] = key }
  held.join("")
}

test "a name takes its best free wish" { expect shares("ab ab ac") == "abc" }

test "earlier names back up to make room, but don't lose out" {
  expect shares("ab a") == "ba"
  expect shares("ab bc a") == "bca"
  expect shares("ab a b") == "ba-"
}

type Letter = a | b | c | d | e

// Tries every way of sharing.
fn most_served(wishes: [List<Text>], taken: [Text]) -> Int {
  first = wishes.first() else return 0
  var most = most_served(wishes[1..], taken)
  for key in first {
    if not taken.has(key) {
      most = max(most, 1 + most_served(wishes[1..], taken.list() + [key]))
    }
  }

  most
}

test "as many are served as can be, and none could do better alone" (letters: List<List<Letter>>) {
  wishes = letters.first_items(6).map(list => list.first_items(3).map(letter => copy letter.name))
  holders = share_out(wishes)
  expect holders.size == most_served(wishes, [])
  expect Set.of(holders.values()).size == holders.size
  for key, name in holders {
    position = wishes[name].find(key) else panic("a name only gets what it wished for")
    expect wishes[name][..position].all(better => holders.has(better))
  }
}
