// Why an address is in the queue for hand editing.

pub type Reason = no_postal_code | unknown_town | no_street | unclear | too_long | clash

// `detail` is for the person who edits the address.
pub data Problem { reason: Reason, detail: Text }

pub fn unclear(detail: Str) -> Problem { Problem { reason: :unclear, detail } }
