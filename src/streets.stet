// The streets of each town, to find one that may be another. N ROAD needn't be NORTH ROAD, nor
// J F KENNEDY ROAD be JF KENNEDY ROAD, but if a town has both, only a person can tell.
import ./address { Address }
import ./lexicon { Lexicon }
import ./problem { Problem, unclear }
import ./words { Words, is_letter }

// A tree of words, since a street with n lone letters can be read in 2^n ways. From the root, a
// town and then the words of a street's reading lead to that street's node.
pub type Streets {
  children: Map<(Node, Text), Node> = Map(),
  names: Map<Node, Words> = Map(),  // Each street as it was first typed.
}

type Node = Int
const root: Node = 0

pub fn Streets.new() -> Streets { Streets {} }

pub fn Streets.add(edit self, lexicon: Lexicon, address: Address) {
  var node = @add_child(root, address.town.join(" "))
  for word in lexicon.reading(:street, address.street) { node = @add_child(node, word) }
  _ = @names.get_or_insert(node, address.street)
}

fn Streets.add_child(edit self, parent: Node, word: Str) -> Node {
  unused = @children.size + 1
  @children.get_or_insert((parent, word), unused)
}

// Returns a problem if the lone letters of the address's street can make it another street.
pub fn Streets.doubt(self, lexicon: Lexicon, address: Address) -> Problem? {
  if not address.street.any(word => is_letter(word)) { return none }

  var forms: List<Words> = [address.street]

  // 1 J F KENNEDY ROAD is split as number 1 J, but the J may be the street's.
  if address.house_number.cut_last(' ').1 is some(letter) and is_letter(letter) {
    forms.insert(0, [letter] + address.street)
  }

  own_readings = forms.map(form => lexicon.reading(:street, form))
  for form in forms {
    for other in @possible_names(lexicon, address.town, form) {
      if own_readings.has(lexicon.reading(:street, other)) { continue }
      return unclear("the street \"{form.join(" ")}\" may be \"{other.join(" ")}\"")
    }
  }

  none
}

// The town's streets that this one gives, if any of its lone letters are joined or spelled out.
fn Streets.possible_names(self, lexicon: Lexicon, town: [Text], street: [Text]) -> List<Words> {
  reading = lexicon.reading(:street, street)

  // The nodes that the first 0, 1, 2 and so on of the street's words can lead to.
  var reached = List.filled(street.size + 1, Set<Node>())
  reached[0].add(@children.get((root, town.join(" "))) else return [])
  for start, first in street {
    parents = copy reached[start]
    if parents.is_empty() { continue }
    if not is_letter(first) { @descend(parents, reading[start], edit reached[start + 1]) }

    var joined = ""
    for at in start..street.size {
      if not is_letter(street[at]) { break }
      joined.add(street[at])
      @descend(parents, joined, edit reached[at + 1])
      for full in lexicon.full_words(:street, joined) {
        @descend(parents, full, edit reached[at + 1])
      }
    }
  }

  reached[street.size].filter_map(node => @names.get(node))
}

fn Streets.descend(self, parents: Set<Node>, word: Str, edit found: Set<Node>) {
  for parent in parents {
    if @children.get((parent, word)) is some(child) { _ = found.add(child) }
  }
}
