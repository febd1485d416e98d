// A proposed lease, as it's saved.
import time { Date }
import ./ownership { Ownership }
import ./poll { Threshold }
import ./records { Approver, ConsentRecord }
import ./texts { Line, Name, Wording }

// All that an owner is asked to agree to.
pub data Terms {
  title: Name,
  lessee: Name,
  rent: Line = "",
  length: Line = "",
  wording: Wording,
  threshold: Threshold,
}

pub data Version { terms: Terms, issued_on: Date }

pub type Ending = approved | dropped

// The record is shared, so that reading a lease doesn't copy it.
pub data Approval { approver: Approver, record: Frozen<ConsentRecord> }

// A closed lease keeps the shares as they were, so that later heirs don't change its figures. An
// approved one has an `approval`, unless an earlier release approved it.
pub data Closing { ending: Ending, ownership: Ownership, approval: Approval? = none }

pub data Lease {
  tract_id: Text,
  current: Version,
  earlier: List<Version> = [],
  closing: Closing? = none,
}

// The first version is number 1.
pub fn Lease.version(self) -> Int { @earlier.size + 1 }

// Whether `later` has the same terms, or else new ones under the next number.
pub fn Lease.may_become(self, later: Lease) -> Bool {
  claim if result and later.current != @current { later.version() == @version() + 1 }
  claim if result { later.version() >= @version() }

  is_same = later.current == @current and later.earlier == @earlier
  is_revised = @closing is none and later.earlier == @earlier + [@current]
  later.tract_id == @tract_id and (is_same or is_revised)
}
