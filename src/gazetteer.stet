// The names of all the addresses, accepted or not. It shows when a row has shortened a name into
// its neighbor's. The planner is meant to avoid that, and shares only the readings with this check.
import ./address { Address }
import ./layout { Field }
import ./lexicon { Lexicon }
import ./row { Row }
import ./words { Words }

// The readings of an address's names, from the outermost in.
pub data Path {
  town: Words,
  street: Words,
  house_number: Text,
  building: Words,
  unit: Words,
  recipient: Words,
}

pub fn path_of(lexicon: Lexicon, address: Address) -> Path {
  Path {
    town: lexicon.reading(:town, address.town),
    street: lexicon.reading(:street, address.street),
    house_number: address.house_number,
    building: lexicon.reading(:building, address.building),
    unit: lexicon.reading(:unit, address.unit),
    recipient: lexicon.reading(:recipient, address.recipient),
  }
}

// What someone who saw only the row would take its names for.
pub fn path_shown(lexicon: Lexicon, address: Address, row: Row) -> Path {
  Path {
    town: lexicon.reading(:town, row.name(address, :town)),
    street: lexicon.reading(:street, row.name(address, :street)),
    house_number: address.house_number,
    building: lexicon.reading(:building, row.name(address, :building)),
    unit: lexicon.reading(:unit, row.name(address, :unit)),
    recipient: lexicon.reading(:recipient, row.name(address, :recipient)),
  }
}

// Whether a row for `own` shows, in place of one of its names, that of a neighbor. Neighbors are
// the streets of a town, the buildings at a house number, the units there and the recipients in
// those.
pub spec fn is_taken_for(lexicon: Lexicon, own: Path, shown: Path, other: Path) -> Bool {
  same_town = own.town == other.town
  same_door = same_town and own.street == other.street and own.house_number == other.house_number
  same_building = same_door and own.building == other.building
  same_unit = same_building and own.unit == other.unit
  (same_town and passes_as(lexicon, :street, own.street, shown.street, other.street))
    or (same_door and passes_as(lexicon, :building, own.building, shown.building, other.building))
    or (same_building and passes_as(lexicon, :unit, own.unit, shown.unit, other.unit))
    or (same_unit
      and passes_as(lexicon, :recipient, own.recipient, shown.recipient, other.recipient))
}

// Once OLD NORTH ROAD has lost a word, it passes as NORTH ROAD even if it's written N RD.
fn passes_as(lexicon: Lexicon, field: Field, own: [Text], shown: [Text], other: [Text]) -> Bool {
  own != other
    and (shown == other or (shown.size < own.size and lexicon.look_alike(field, shown, other)))
}

pub type Gazetteer { keys: Set<Text> = Set() }

pub fn Gazetteer.new() -> Gazetteer { Gazetteer {} }

pub spec fn Gazetteer.lists(self, path: Path) -> Bool {
  opaque
  @has(path, :street, path.street)
    and @has(path, :building, path.building)
    and @has(path, :unit, path.unit)
    and @has(path, :recipient, path.recipient)
}

pub fn Gazetteer.add(edit self, path: Path) {
  claim @lists(path)
  claim every other: Path {
    if (old self).lists(other) { @lists(other) }
  }

  if key(path, :street, path.street) is some(street) { @keys.add(street) }
  if key(path, :building, path.building) is some(building) { @keys.add(building) }
  if key(path, :unit, path.unit) is some(unit) { @keys.add(unit) }
  if key(path, :recipient, path.recipient) is some(recipient) { @keys.add(recipient) }
}

pub fn Gazetteer.is_misleading(self, own: Path, shown: Path) -> Bool {
  claim every lexicon: Lexicon, other: Path {
    if @lists(other) and is_taken_for(lexicon, own, shown, other) { result }
  }

  (shown.street != own.street and @has(own, :street, shown.street))
    or (shown.building != own.building and @has(own, :building, shown.building))
    or (shown.unit != own.unit and @has(own, :unit, shown.unit))
    or (shown.recipient != own.recipient and @has(own, :recipient, shown.recipient))
}

// Whether the path has a neighbor of this name. A name that's missing always counts.
fn Gazetteer.has(self, path: Path, field: Field, name: [Text]) -> Bool {
  @keys.has(key(path, field, name) else return true)
}

// The name's key in the Set, or none if it's missing.
fn key(path: Path, field: Field, name: [Text]) -> Text? {
  Path { town, street, house_number, building, unit, .. } = path
  match field {
    :town => joined(field, [], [], "", [], [], name)
    :street => joined(field, town, [], "", [], [], name)
    :building => joined(field, town, street, house_number, [], [], name)
    :unit => joined(field, town, street, house_number, building, [], name)
    :recipient => joined(field, town, street, house_number, building, unit, name)
  }
}

// One Text takes far less memory than its parts would. No word has a comma.
fn joined(
  field: Field,
  town: [Text],
  street: [Text],
  house_number: Str,
  building: [Text],
  unit: [Text],
  name: [Text],
) -> Text? {
  if name.is_empty() { return none }
  door = "{town.join(" ")},{street.join(" ")},{house_number}"
  "{field.tag}{door},{building.join(" ")},{unit.join(" ")},{name.join(" ")}"
}
