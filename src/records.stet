// A lease's record of consent. A draft follows the lease, and an approval keeps a copy.
import time { Date }
import server/backend { User }
import ../share/fraction { Fraction }
import ./access
import ./consent
import ./history
import ./lease { Lease, Version }
import ./poll { Stance }
import ./signing { Signature }
import ./state { Parcel, State }
import ./tracts { Holding }

pub data DatedSignature { day: Date, signature: Signature }

pub data RecordedOwner {
  key owner_id: Text,
  name: Text,
  share: Fraction,
  stance: Stance,
  signed: DatedSignature?,
}

// All of a record that could change while its lease is closed. The largest share comes first.
pub data ConsentRecord {
  parcel: Parcel,
  owners: List<RecordedOwner>,
  signed_total: Fraction,
  unlisted: Fraction,
}

// This has the officer's name and not their id, since the name may change.
pub data Approver { name: Text, at: Moment }

// A draft has no `approver`.
pub data RecordPage { version: Int, issued: Version, record: ConsentRecord, approver: Approver? }

// There's none for a lease that an earlier release approved.
export query of_lease(user: User, db: State, id: Text) -> RecordPage? {
  // An approved lease's record comes from its own row alone, which is fixed until it's reopened.
  claim if db.leases.row(id) is some(shown) and shown.closing?.ending == :approved {
    succeeds
      and result == shown.closing?.approval.map(kept => RecordPage {
        version: shown.version(),
        issued: shown.current,
        record: kept.record,
        approver: kept.approver,
      })
  }

  // Any other is a draft.
  claim if db.leases.row(id) is some(shown) and shown.closing?.ending != :approved and succeeds {
    result is some(page) and page.approver is none and is_true(page.record, db, id, shown)
  }

  saved = access.lease(db, user, id)
  (version, issued) = (saved.version(), saved.current)
  if saved.closing?.ending != :approved {
    return RecordPage { version, issued, record: draft(db, user, id, saved), approver: none }
  }

  approval = try saved.closing?.approval
  RecordPage { version, issued, record: approval.record, approver: approval.approver }
}

pub fn draft(db: State, user: User, id: Str, saved: Lease) -> ConsentRecord {
  claim if succeeds { is_true(result, db, id, saved) }

  owned = db.ownership_under(saved)
  ConsentRecord {
    parcel: access.tract(db, user, saved.tract_id).parcel,
    owners: tracts.holdings(db, owned).map(holding => recorded_owner(db, id, saved, holding)),
    signed_total: Fraction(db.poll_of(id, saved).signed(), owned.whole),
    unlisted: owned.unlisted(),
  }
}

fn recorded_owner(db: State, id: Str, saved: Lease, holding: Holding) -> RecordedOwner {
  claim (result.signed is not none) == consent.is_signed(db, id, saved.version(), result.owner_id)

  Holding { owner_id, name, share } = holding
  reports = db.current_reports(id, saved, owner_id)
  signed = history.signed_consent(reports).map(report => DatedSignature {
    day: report.day,
    signature: report.signature else panic("it's a signed consent"),
  })

  RecordedOwner { owner_id, name, share, stance: history.stance(reports), signed }
}

// It has the tract, shows an owner as signed just when their signature stands, and has their total.
pub spec fn is_true(record: ConsentRecord, db: State, id: Str, saved: Lease) -> Bool {
  owned = consent.shares_under(db, saved) else return false
  db.tracts.row(saved.tract_id)?.parcel == record.parcel
    and record.signed_total.numerator.value() * owned.whole.value()
      == consent.parts_signed(db, id, saved.version(), owned)
        * record.signed_total.denominator.value()
    and every owner in record.owners {
      (owner.signed is not none) == consent.is_signed(db, id, saved.version(), owner.owner_id)
    }
}
