// Signatures and representatives, as they're saved.
import time { Date }
import ../share/fraction { Fraction }
import ./texts { Name, Place }

pub type Capacity = guardian | executor

pub data Representative { name: Name, capacity: Capacity }

// From `day`, this representative signs for an owner. With none, the owner signs again.
pub data Appointment { representative: Representative?, day: Date, author_id: Text, at: Moment }

// `share` is what the owner held when it was recorded. The day that it was signed is its report's.
pub data Signature { signer: Name, filed_in: Place, share: Fraction }
