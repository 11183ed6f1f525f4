// The names that are spelled by hand or may need to be, with the most troublesome first.
import ./fitting { Fitted }
import ./hand { HandSpelling }
import ./local_name { LocalName }
import ./words { fullness }

// `queued` counts the addresses that the name is blamed for.
pub data Item { name: LocalName, by_hand: HandSpelling? = none, queued: Int = 0 }

pub fn items(fitted: Fitted) -> List<Item> {
  rules = fitted.directory.rules
  var by_name = Map<LocalName, Item>()
  for reading, given in rules.hand_spellings.by_name {
    by_name[reading] = Item { name: given.name, by_hand: given }
  }

  for queued in fitted.queue {
    name = queued.problem.blames else continue
    edit item = by_name.get_or_insert(name.reading(rules.lexicon), Item { name })
    item.queued += 1
    if item.by_hand is none and fullness(name.words) > fullness(item.name.words) {
      item.name = name
    }
  }

  by_name.values()
    .sorted_by(item => (-item.queued, item.name.field.name, item.name.town, item.name.words))
}
