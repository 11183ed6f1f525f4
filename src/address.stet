// An address that's been split into its parts.
import ./layout { Field }
import ./local_name { LocalName }
import ./words { Words }

// The parts are as they were written, apart from the town, which has its official name.
pub data Address {
  recipient: Words = [],
  building: Words = [],
  unit: Words = [],
  house_number: Text = "",
  street: Words = [],
  town: Words,
  postal_code: Text,
}

pub fn Address.name(self, field: Field) -> [Text] {
  match field {
    :recipient => @recipient
    :building => @building
    :unit => @unit
    :street => @street
    :town => @town
  }
}

pub fn Address.local_name(self, field: Field) -> LocalName {
  LocalName { field, town: @town, words: @name(field).list() }
}
