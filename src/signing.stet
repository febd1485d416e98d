// Signatures and representatives, as they're saved.
import time { Date }
import ../share/fraction { Fraction }
import ./texts { Name, Place }

pub type Capacity = guardian | executor

pub data Representative { name: Name, capacity: Capacity }

// From `day`, this representative signs for an owner. With none, the owner signs again.
pub data Appointment {
  representative: Representative?,
  day: Date,
  author_id: Text,
  author_renames: Int = 0,
  at: Moment,
}

// An owner who signs for themselves has no `capacity`.
pub data Signer { name: Name, capacity: Capacity? = none }

// Who may sign for an owner, and from what day. `change_count` shows whether that has changed since
// a form was opened, even if it was then changed back.
pub data Entitlement { signer: Signer, since: Date?, change_count: Int }

// The last change that was made decides, whatever the dates of the others.
pub fn Entitlement.new(owner_name: Name, appointments: [Appointment]) -> Entitlement {
  signer = match appointments.last()?.representative {
    some(named) => Signer { name: named.name, capacity: named.capacity }
    none => Signer { name: owner_name }
  }

  Entitlement { signer, since: appointments.last()?.day, change_count: appointments.size }
}

// `share` is what the owner held when it was recorded. The day that it was signed is its report's.
pub data Signature { signer: Signer, filed_in: Place, share: Fraction }
