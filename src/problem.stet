// Why an address is in the queue for hand editing.
import ./local_name { LocalName }

pub type Reason = no_postal_code | unknown_town | no_street | unclear | too_long | clash

// `detail` is for the person who edits the address. `blames` is the name that couldn't be fitted.
pub data Problem { reason: Reason, detail: Text, blames: Frozen<LocalName>? = none }

pub fn unclear(detail: Str) -> Problem { Problem { reason: :unclear, detail } }
