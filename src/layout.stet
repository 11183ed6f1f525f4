// The fields that the sorting equipment accepts.

// A spare field begins with the tag of the field that it continues.
pub table Field | tag: Str {
  recipient     | "R:"
  building      | "B:"
  unit          | "U:"
  street        | "S:"
  town          | "T:"
}

// Lengths are in characters.
pub type Length = Int where it >= 1

pub data Layout {
  recipient: Length,
  building: Length,
  unit: Length,
  street: Length,
  town: Length,
  spare: Length = 1,
  spare_count: u8 = 0,
}

pub fn Layout.length(self, field: Field) -> Length {
  match field {
    :recipient => @recipient
    :building => @building
    :unit => @unit
    :street => @street
    :town => @town
  }
}
