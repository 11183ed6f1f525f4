// The names of all the addresses, accepted or not. It shows when a row has shortened a name into
// its neighbor's. The planner is meant to avoid that, and shares only the lexicon with this check.
import ./address { Address }
import ./layout { Field }
import ./lexicon { Lexicon }
import ./row { Row }
import ./rulebook { Rulebook }
import ./words { Words }

// The readings of an address's names, from the outermost in.
pub data Path {
  town: Words,
  street: Words,
  house_number: Text,
  building: Words,
  unit: Words,
  recipient: Words,
}

pub fn path_of(lexicon: Lexicon, address: Address) -> Path {
  Path {
    town: lexicon.reading(:town, address.town),
    street: lexicon.reading(:street, address.street),
    house_number: address.house_number,
    building: lexicon.reading(:building, address.building),
    unit: lexicon.reading(:unit, address.unit),
    recipient: lexicon.reading(:recipient, address.recipient),
  }
}

// What someone who saw only the row would take its names for.
pub fn path_shown(rules: Rulebook, address: Address, row: Row) -> Path {
  Path {
    town: name_shown(rules, address, row, :town),
    street: name_shown(rules, address, row, :street),
    house_number: address.house_number,
    building: name_shown(rules, address, row, :building),
    unit: name_shown(rules, address, row, :unit),
    recipient: name_shown(rules, address, row, :recipient),
  }
}

fn name_shown(rules: Rulebook, address: Address, row: Row, field: Field) -> Words {
  rules.plain_lexicon.reading(field, row.name(rules.letters, address, field))
}

// Whether a row for `own` shows, in place of one of its names, that of a neighbor. Neighbors are
// the streets of a town, the buildings at a house number, the units there and the recipients in
// those.
pub spec fn is_taken_for(rules: Rulebook, own: Path, shown: Path, other: Path) -> Bool {
  same_town = own.town == other.town
  same_door = same_town and own.street == other.street and own.house_number == other.house_number
  same_building = same_door and own.building == other.building
  same_unit = same_building and own.unit == other.unit
  (same_town and passes_as(rules, :street, own.street, shown.street, other.street))
    or (same_door and passes_as(rules, :building, own.building, shown.building, other.building))
    or (same_building and passes_as(rules, :unit, own.unit, shown.unit, other.unit))
    or (same_unit and passes_as(rules, :recipient, own.recipient, shown.recipient, other.recipient))
}

// Once OLD NORTH ROAD has lost a word, it passes as NORTH ROAD even if it's written N RD. A
// neighbor is known by its plain name, so MÜLLER passes as MUELLER. But ROSE is no more the name of
// ROSÈ than of ROSÉ, so either may have it.
fn passes_as(rules: Rulebook, field: Field, own: [Text], shown: [Text], other: [Text]) -> Bool {
  if own == other or shown == own { return false }
  plain = rules.letters.plain_words(other)
  (shown == plain and (plain == other or plain != rules.letters.plain_words(own)))
    or (shown.size < own.size and rules.plain_lexicon.look_alike(field, shown, plain))
}

// Neighbors that may look alike are under one key.
pub type Gazetteer { names: Map<Text, List<Words>> = Map() }

pub fn Gazetteer.new() -> Gazetteer { Gazetteer {} }

pub spec fn Gazetteer.lists(self, rules: Rulebook, path: Path) -> Bool {
  opaque
  @has(key_of(rules, path, :street, path.street), path.street)
    and @has(key_of(rules, path, :building, path.building), path.building)
    and @has(key_of(rules, path, :unit, path.unit), path.unit)
    and @has(key_of(rules, path, :recipient, path.recipient), path.recipient)
}

// A name that's missing always counts.
spec fn Gazetteer.has(self, key: Text?, name: Words) -> Bool {
  found = key else return true
  @names.get(found) is some(names) and names.has(name)
}

pub fn Gazetteer.add(edit self, rules: Rulebook, path: Path) {
  claim @lists(rules, path)
  claim every other: Path {
    if (old self).lists(rules, other) { @lists(rules, other) }
  }

  @add_name(key_of(rules, path, :street, path.street), path.street)
  @add_name(key_of(rules, path, :building, path.building), path.building)
  @add_name(key_of(rules, path, :unit, path.unit), path.unit)
  @add_name(key_of(rules, path, :recipient, path.recipient), path.recipient)
}

fn Gazetteer.add_name(edit self, key: Text?, name: Words) {
  claim @has(key, name)
  claim every other_key: Text?, other: Words {
    if (old self).has(other_key, other) { @has(other_key, other) }
  }

  @names.get_or_insert(key else return, []).push_unique(name)
}

pub fn Gazetteer.is_misleading(self, rules: Rulebook, own: Path, shown: Path) -> Bool {
  claim every other: Path {
    if @lists(rules, other) and is_taken_for(rules, own, shown, other) { result }
  }

  @misleads(rules, own, :street, own.street, shown.street)
    or @misleads(rules, own, :building, own.building, shown.building)
    or @misleads(rules, own, :unit, own.unit, shown.unit)
    or @misleads(rules, own, :recipient, own.recipient, shown.recipient)
}

// Whether one of the path's names, when it's shown like this, vanishes or passes as a neighbor's.
fn Gazetteer.misleads(
  self,
  rules: Rulebook,
  path: Path,
  field: Field,
  own: Words,
  shown: Words,
) -> Bool {
  if shown == own { return false }
  @names.get(key(rules, path, field, shown) else return true) is some(others)
    and others.any(other => passes_as(rules, field, own, shown, other))
}

// The key that one of an address's own names is listed under.
fn key_of(rules: Rulebook, path: Path, field: Field, name: [Text]) -> Text? {
  key(rules, path, field, rules.letters.plain_words(name))
}

// A plain name's key in the Map, or none if it's missing.
fn key(rules: Rulebook, path: Path, field: Field, name: [Text]) -> Text? {
  Path { town, street, house_number, building, unit, .. } = path
  outline = rules.plain_lexicon.outline(field, name)
  match field {
    :town => joined(field, [], [], "", [], [], outline)
    :street => joined(field, town, [], "", [], [], outline)
    :building => joined(field, town, street, house_number, [], [], outline)
    :unit => joined(field, town, street, house_number, building, [], outline)
    :recipient => joined(field, town, street, house_number, building, unit, outline)
  }
}

// One Text takes far less memory than its parts would. No word has a comma.
fn joined(
  field: Field,
  town: [Text],
  street: [Text],
  house_number: Str,
  building: [Text],
  unit: [Text],
  name: [Text],
) -> Text? {
  if name.is_empty() { return none }
  door = "{town.join(" ")},{street.join(" ")},{house_number}"
  "{field.tag}{door},{building.join(" ")},{unit.join(" ")},{name.join(" ")}"
}
