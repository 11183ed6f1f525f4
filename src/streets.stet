// The streets of each town, to find one that may be another. N ROAD needn't be NORTH ROAD, nor
// J F KENNEDY ROAD be JF KENNEDY ROAD, but if a town has both, only a person can tell.
import ./address { Address }
import ./lexicon { Lexicon }
import ./problem { Problem, unclear }
import ./rulebook { Rulebook }
import ./words { Words, is_letter }

// A tree of words, since a street with n lone letters can be read in 2^n ways. From the root, a
// town and then the words of a street's reading lead to that street's node.
pub type Streets {
  children: Map<(Node, Text), Node> = Map(),
  names: Map<Node, Words> = Map(),  // Each street as it was first typed.
  with_initial: Set<Node> = Set(),  // Those typed with a first letter that's clearly their own.
  spelled_out: Set<Node> = Set(),   // Those typed with a first word that could be abbreviated.
}

type Node = Int
const root: Node = 0

pub fn Streets.new() -> Streets { Streets {} }

// Only a guess can have its initial in doubt.
pub fn Streets.add(
  edit self,
  lexicon: Lexicon,
  address: Address,
  is_initial_in_doubt: Bool = false,
) {
  var node = @add_child(root, address.town.join(" "))
  reading = lexicon.reading(:street, address.street)
  for word in reading { node = @add_child(node, word) }
  _ = @names.get_or_insert(node, address.street)

  if is_letter(address.street[0]) {
    if not is_initial_in_doubt { @with_initial.add(node) }
  } else if lexicon.has_abbreviation(:street, reading[0]) {
    @spelled_out.add(node)
  }
}

fn Streets.add_child(edit self, parent: Node, word: Str) -> Node {
  unused = @children.size + 1
  @children.get_or_insert((parent, word), unused)
}

fn Streets.find(self, town: [Text], reading: [Text]) -> Node? {
  var node = try @children.get((root, town.join(" ")))
  for word in reading { node = try @children.get((node, word)) }
  node
}

// Returns a problem if the address's lone letters leave its street in doubt.
pub fn Streets.doubt(self, rules: Rulebook, address: Address) -> Problem? {
  @doubt_about_letters(rules.lexicon, address)
    else @doubt_about_initial(rules, address)
    else @doubt_about_second_initial(rules, address)
}

// 1 J F KENNEDY ROAD is split as number 1 J, but the J may be the street's.
fn number_letter(address: Address) -> Text? {
  last = try address.house_number.cut_last(' ').1
  if is_letter(last) { copy last } else { none }
}

// If the house number's letter is the street's initial, the street mustn't get a second spelling or
// miss its hand spelling.
fn Streets.doubt_about_initial(self, rules: Rulebook, address: Address) -> Problem? {
  letter = try number_letter(address)
  reading = rules.lexicon.reading(:street, address.street)

  // The letter can change how an abbreviation after it is read, as in J ST MARY ROAD.
  var other = copy address
  for rest in [address.street[..], reading] {
    other.street = [letter] + rest.list()
    if rules.hand_spellings.find(rules.lexicon, other, :street) is not none
        or (@find(other.town, rules.lexicon.reading(:street, other.street)) is some(node)
          and @with_initial.has(node)) {
      typed = "{letter} {address.street.join(" ")}"
      return unclear("the street may be \"{typed}\", or {letter} may be the house number's")
    }
  }

  none
}

// The S of 5 C S LEWIS ROAD may be a second initial, so it mustn't come out as SOUTH, or as
// whatever else SOUTH LEWIS ROAD starts with by hand.
fn Streets.doubt_about_second_initial(self, rules: Rulebook, address: Address) -> Problem? {
  letter = try number_letter(address)
  initial = address.street[0]
  if not is_letter(initial) { return none }
  reading = rules.lexicon.reading(:street, address.street)
  if reading[0] == initial { return none }

  by_hand = rules.hand_spellings.find(rules.lexicon, address, :street)
  if (by_hand is some(spelling) and spelling[0] != initial)
      or (@find(address.town, reading) is some(node) and @spelled_out.has(node)) {
    typed = "{letter} {address.street.join(" ")}"
    return unclear("the street may be \"{typed}\" or \"{reading.join(" ")}\"")
  }

  none
}

// Whether the lone letters of the address's street can make it another street.
fn Streets.doubt_about_letters(self, lexicon: Lexicon, address: Address) -> Problem? {
  if not address.street.any(word => is_letter(word)) { return none }

  var forms: List<Words> = [address.street]
  if number_letter(address) is some(letter) { forms.insert(0, [letter] + address.street) }

  own_readings = forms.map(form => lexicon.reading(:street, form))
  for form in forms {
    for other in @possible_names(lexicon, address.town, form) {
      if own_readings.has(lexicon.reading(:street, other)) { continue }
      return unclear("the street \"{form.join(" ")}\" may be \"{other.join(" ")}\"")
    }
  }

  none
}

// The town's streets that this one gives, if any of its lone letters are joined or spelled out.
fn Streets.possible_names(self, lexicon: Lexicon, town: [Text], street: [Text]) -> List<Words> {
  reading = lexicon.reading(:street, street)

  // The nodes that the first 0, 1, 2 and so on of the street's words can lead to.
  var reached = List.filled(street.size + 1, Set<Node>())
  reached[0].add(@children.get((root, town.join(" "))) else return [])
  for start, first in street {
    parents = copy reached[start]
    if parents.is_empty() { continue }
    if not is_letter(first) { @descend(parents, reading[start], edit reached[start + 1]) }

    var joined = ""
    for at in start..street.size {
      if not is_letter(street[at]) { break }
      joined.add(street[at])
      @descend(parents, joined, edit reached[at + 1])
      for full in lexicon.full_words(:street, joined) {
        @descend(parents, full, edit reached[at + 1])
      }
    }
  }

  reached[street.size].filter_map(node => @names.get(node))
}

fn Streets.descend(self, parents: Set<Node>, word: Str, edit found: Set<Node>) {
  for parent in parents {
    if @children.get((parent, word)) is some(child) { _ = found.add(child) }
  }
}
