// The rows for owners and tracts. A lease's is in lease.stet, and an entry's in history.stet.
part of state

pub data Contact { phone: Line = "", email: Line = "", address: Line = "", notes: Note = "" }

pub data Rename { was: Name, now: Name, author_id: Text, author_renames: Int = 0, at: Moment }

// One person in the contact book, who may have shares in several tracts. Their oldest rename comes
// first, and so does their oldest change of representative.
pub data Owner {
  name: Name,
  contact: Private<Contact>,
  renames: List<Rename> = [],
  appointments: List<Appointment> = [],
}

// Contact details belong to the whole office, and not to whoever entered them.
pub const office = "office"

pub fn Owner.new(name: Name, contact: Contact) -> Owner {
  Owner { name, contact: Private(office, contact) }
}

pub type Acres = Decimal(3) where it > 0, "Enter more than 0 acres."

pub data Parcel { name: Name, location: Line = "", acres: Acres? = none }

// `share_changes` counts the changes to `ownership`, and so shows whether a screen has old shares.
pub data Tract { parcel: Parcel, ownership: Ownership, share_changes: Int = 0 }
