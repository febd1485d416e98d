// What the claims on `outreach.record` mean. It uses none of that function's checks, nor
// dates.stet, so a slip in those can't change this too.
import time
import ./consent
import ./history { Report }
import ./lease { Lease }
import ./outreach { Paper, Question }
import ./state { EntryKey, State }

// One call of `record`, with the store as it was `before`.
pub spec data Call { before: State, now: Moment, asked: Question, report: Report, paper: Paper? }

// No time zone is further ahead of UTC than this.
const furthest_zone_ahead = 14h

// ## What's saved

pub spec fn Call.is_about_current_terms(self) -> Bool { @lease()?.version() == @asked.version }

// Its report is the one new entry, under the lease, the version and the owner that were asked.
pub spec fn Call.is_saved_once(self, after: State) -> Bool {
  any key: EntryKey {
    key.0 == @asked.lease_id
      and @before.entries.row(key) is none
      and consent.report_at(after, key, @asked.version, @asked.owner_id) is some(kept)
      and kept == Report { ..@report, signature: kept.signature }
      and match @paper {
        some(:signed(form)) => kept.signature?.filed_in == form.filed_in
        else => kept.signature is none
      }
      and after.entries.differs_only_at(@before.entries, key)
  }
}

pub spec fn Call.has_consent_in(self, db: State) -> Bool {
  consent.is_given(db, @asked.lease_id, @asked.version, @asked.owner_id)
}

pub spec fn Call.has_signature_in(self, db: State) -> Bool {
  consent.is_signed(db, @asked.lease_id, @asked.version, @asked.owner_id)
}

pub spec fn Call.has_later_no_in(self, db: State) -> Bool {
  consent.is_refused_after(db, @asked.lease_id, @asked.version, @asked.owner_id, @report.day)
}

// It has a signed form, and the signer hasn't changed since staff were shown who that was.
pub spec fn Call.has_form_from_current_signer(self) -> Bool {
  @paper is some(:signed(form))
    and @before.owners.row(@asked.owner_id)?.appointments.size == form.signer_changes
}

// ## What's always accepted

// Each of the three kinds below has to be this too: about the current terms, dated from their day
// up to today, and with no follow-up.
pub spec fn Call.is_ordinary(self) -> Bool {
  @is_about_current_terms()
    and @lease() is some(saved)
    and saved.current.issued_on <= @report.day <= time.date(@now + furthest_zone_ahead)
    and @report.follow_up is none
}

// A spoken yes or no, with nothing recorded for that owner before it.
pub spec fn Call.is_first_answer(self) -> Bool {
  @is_for_an_open_leases_owner()
    and @asked.answer_count == 0
    and (every key: EntryKey { @earlier_report(key) is none })
    and @report.outcome is :agrees | :declines
    and (@paper is some(:unsigned) or (@paper is none and @report.outcome is :declines))
}

// The right person's form, whatever yeses came before it, unless a no came after it.
pub spec fn Call.is_signed_form(self) -> Bool {
  @is_for_an_open_leases_owner()
    and @has_seen_every_answer()
    and @report.outcome is :agrees
    and @has_form_from_current_signer()
    and (@before.owners.row(@asked.owner_id)?.appointments.last()?.day else @report.day)
      <= @report.day
    and not @has_later_no_in(@before)
}

// Nobody is held to a consent. Short of an approval, it can be withdrawn from the day that it was
// given, whatever has become of the lease or of their share.
pub spec fn Call.is_withdrawal(self) -> Bool {
  @lease()?.closing?.ending != :approved
    and @has_seen_every_answer()
    and @has_consent_in(@before)
    and @report.outcome is :withdraws
    and @paper is not some(:signed(_))
    and every key: EntryKey {
      if @earlier_report(key) is some(given) and given.outcome is :agrees {
        given.day <= @report.day
      }
    }
}

spec fn Call.is_for_an_open_leases_owner(self) -> Bool {
  @lease() is some(saved)
    and saved.closing is none
    and consent.shares_under(@before, saved)?.parts.has(@asked.owner_id) == true
}

spec fn Call.has_seen_every_answer(self) -> Bool {
  saved = @lease() else return false
  reports = @before.current_reports(@asked.lease_id, saved, @asked.owner_id)
  @asked.answer_count == reports.count(it => it.outcome.is_decisive())
}

spec fn Call.lease(self) -> Lease? { @before.leases.row(@asked.lease_id) }

// The report under this key, if it's about the same lease, version and owner.
spec fn Call.earlier_report(self, key: EntryKey) -> Report? {
  if key.0 != @asked.lease_id { return none }
  consent.report_at(@before, key, @asked.version, @asked.owner_id)
}
