// Shares out spellings among names so that no two get the same one. This is bipartite matching by
// augmenting paths.

// `wishes` has the keys that each name could take, best first. The names are served in order. If
// all of a name's wishes are taken, earlier names back up and take other wishes of theirs to make
// room, but never lose out altogether. Returns the name that holds each key.
pub fn share_out<K: Key + Copy + Owned>(wishes: [List<K>]) -> Map<K, Size> {
  var holders = Map<K, Size>()
  for name in 0..wishes.size { serve(wishes, edit holders, name) }
  holders
}

// A name that would have to move, the key that it would give up, and the step that wants that key.
type Step<K> { name: Size, gives_up: (read K, Size)? }

// Searches breadth first, so that as few names as possible are moved.
fn serve<K: Key + Copy + Owned>(wishes: [List<K>], edit holders: Map<K, Size>, newcomer: Size) {
  var steps: List<Step<K>> = [Step { name: newcomer, gives_up: none }], seen = Set<Size>(), at = 0
  while at < steps.size {
    for key in wishes[steps[at].name] {
      holder = holders.get(key) else return hand_over(steps, edit holders, key, at)
      if seen.add(holder) { steps.push(Step { name: holder, gives_up: (key, at) }) }
    }

    at += 1
  }
}

// Gives the free key to the last step's name, that name's old key to the one before, and so on.
fn hand_over<K: Key + Copy + Owned>(
  steps: [Step<K>],
  edit holders: Map<K, Size>,
  free_key: K,
  last: Size,
) {
  holders[free_key] = steps[last].name
  var at = last
  while steps[at].gives_up is some((key, wanted_by)) {
    holders[key] = steps[wanted_by].name
    at = wanted_by
  }
}
