// The names that a person may want to spell by hand, with the most troublesome first.
import ./address { LocalName }
import ./fitting { Fitted }
import ./words { fullness }

// `queued` counts the addresses that the name is blamed for.
pub data Item { name: LocalName, queued: Int = 0 }

pub fn items(fitted: Fitted) -> List<Item> {
  rules = fitted.directory.rules
  var by_name = Map<LocalName, Item>()
  for queued in fitted.queue {
    name = queued.problem.blames else continue
    edit item = by_name.get_or_insert(name.reading(rules.lexicon), Item { name })
    item.queued += 1
    if fullness(name.words) > fullness(item.name.words) { item.name = name }
  }

  by_name.values()
    .sorted_by(item => (-item.queued, item.name.field.name, item.name.town, item.name.words))
}
