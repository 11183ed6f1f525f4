// The fields that the sorting equipment accepts.

// A spare field begins with the tag of the field that it continues.
pub table Field | tag: Str {
  recipient     | "R:"
  building      | "B:"
  unit          | "U:"
  street        | "S:"
  town          | "T:"
}
