// A lease's history. Where an owner stands is never saved, but is always read from this.
import time { Date }
import ./lease { Ending, Lease }
import ./poll { Stance }
import ./signing { Signature }
import ./state { Parcel }
import ./texts { Name, Note }

// `mistake` voids what has been recorded for an owner under the current terms.
pub type Outcome = no_reply | spoke | agrees | declines | withdraws | mistake

pub type Method = phone | visit | office | mail | email

// What someone on the staff says happened with an owner. Only a consent can have a `signature`.
pub data Report {
  outcome: Outcome,
  method: Method,
  day: Date,
  note: Note = "",
  follow_up: Date? = none,
  signature: Signature? = none,
}

pub type Event =
  | terms_issued
  | reported(owner_id: Text, report: Report)
  | closed(Ending)
  | reopened
  | renamed(owner_id: Text, was: Name, now: Name)
  | tract_changed(was: Parcel, now: Parcel)

// `version` is the number of the terms that were current. The author and the time are a Stamp's.
pub data Entry { version: Int, author_id: Text, author_renames: Int = 0, at: Moment, event: Event }

// What the history has to say of a change to a lease. A new lease has no `was`.
pub fn events_between(was: Lease?, now: Lease) -> List<Event> {
  was_closed = was is some(earlier) and earlier.closing is not none
  var events = List<Event>()
  if was?.version() != now.version() { events.push(:terms_issued) }
  if not was_closed and now.closing is some(closing) { events.push(:closed(closing.ending)) }
  if was_closed and now.closing is none { events.push(:reopened) }
  events
}

// An owner keeps their stance through any contact that isn't one of these.
pub fn Outcome.is_decisive(self) -> Bool { self is not :no_reply | :spoke }

// The reports about one owner that were made under one version of the terms, oldest first.
pub fn reports_under(entries: [Entry], owner_id: Str, version: Int) -> List<Report> {
  claim every report in result {
    any entry in entries {
      entry.version == version and entry.event == :reported(owner_id, report)
    }
  }

  // None is left out or moved, since losing a withdrawal would turn a no into a yes.
  claim result == entries.filter_map(entry => entry.report_on(owner_id, version))

  entries.filter_map(entry => match entry.event {
    :reported(about, report) if about == owner_id and entry.version == version => some(report)
    else => none
  })
}

// Where an owner stands after these reports, which are oldest first.
pub fn stance(reports: [Report]) -> Stance {
  // They consent if they've said so and nothing since has taken it back, and in no other case.
  claim (result is :awaiting_signature | :signed) == ends_in_consent(reports)
  claim (result is :signed) == ends_in_signature(reports)

  // Likewise for a no, so someone who has refused is never counted on as undecided.
  claim (result is :declines) == ends_in(reports, :declines)
  claim (result is :withdrew) == ends_in(reports, :withdraws)

  decided_at =
    reports.find_last_where(report => report.outcome.is_decisive()) else return progress(reports)
  match reports[decided_at].outcome {
    :agrees => if signed_consent(reports) is none { :awaiting_signature } else { :signed }
    :declines => :declines
    :withdraws => :withdrew
    else => progress(reports[decided_at..])
  }
}

fn progress(reports: [Report]) -> Stance {
  if reports.any(report => report.outcome is :spoke) { :reached } else { :not_reached }
}

// The consent whose signature stands, which is the last that was recorded with one.
pub fn signed_consent(reports: [Report]) -> Report? {
  claim (result is not none) == ends_in_signature(reports)

  last = try reports.last_where(report => match report.outcome {
    :agrees => report.signature is not none
    else => report.outcome.is_decisive()
  })

  if last.outcome is :agrees { last } else { none }
}

// The report that an owner's stance rests on, or none if they're undecided. A signed form may be
// older than the yes before it, so of several yeses in a row, that's the one with the latest date.
pub fn standing_answer(reports: [Report]) -> Report? {
  claim if result is some(answer) {
    reports.has(answer) and answer.outcome is :agrees | :declines | :withdraws
  }

  claim (result?.outcome == :agrees) == ends_in_consent(reports)
  claim every i in 0..reports.size {
    if is_standing_yes(reports, i) { result is some(answer) and answer.day >= reports[i].day }
  }

  var found: Report? = none
  for done, report in reports {
    invariant if found is some(answer) {
      reports.has(answer) and answer.outcome is :agrees | :declines | :withdraws
    }

    invariant (found?.outcome == :agrees) == ends_in_consent(reports[..done])
    invariant every i in 0..done {
      if is_standing_yes(reports[..done], i) {
        found is some(answer) and answer.outcome is :agrees and answer.day >= reports[i].day
      }
    }

    match report.outcome {
      :no_reply | :spoke => {}
      :mistake => found = none
      :agrees if found is some(yes) and yes.outcome is :agrees and report.day < yes.day => {}
      else => found = report
    }
  }

  found
}

// The report that staff go on from. An older contact that's written up late doesn't take its place,
// unless it changes the owner's answer or plans a follow-up.
pub fn latest(reports: [Report]) -> Report? {
  var found = try reports.first()
  for report in reports {
    if report.day >= found.day or report.outcome.is_decisive() or report.follow_up is not none {
      found = report
    }
  }

  found
}

// The last day on which they're reported to have declined or withdrawn. Reports from before a void
// count too, since it doesn't say which of them was the mistake.
pub fn last_refusal(reports: [Report]) -> Date? {
  claim every report in reports {
    if report.outcome is :declines | :withdraws { result is some(last) and report.day <= last }
  }

  claim if result is some(last) {
    any report in reports {
      report.outcome is :declines | :withdraws and report.day == last
    }
  }

  reports.filter(it => it.outcome is :declines | :withdraws).map(it => it.day).max()
}

// Why this can't be recorded for an owner who has this stance, or none if it can.
pub table objection(current: Stance, outcome: Outcome) -> Str? {
  :awaiting_signature or :signed | :withdraws => none
  _                              | :withdraws => "They have no consent to withdraw."
  :awaiting_signature or :signed | :declines  => "They had agreed, so record that they withdraw their consent."
  :not_reached                   | :mistake   => "There's nothing recorded for them to void."
  _                              | _          => none
}

// ## What the claims mean

// What an entry reports about this owner and this version of the terms, if anything.
pub spec fn Entry.report_on(self, owner_id: Str, version: Int) -> Report? {
  :reported(about, report) = @event else return none
  if about == owner_id and @version == version { some(report) } else { none }
}

// This and the next say that an agreement stands, before and after the reports are picked out.
pub spec fn shows_consent(entries: [Entry], owner_id: Str, version: Int) -> Bool {
  any i in 0..entries.size {
    entries[i].report_on(owner_id, version)?.outcome == :agrees
      and every later in i + 1..entries.size {
        if entries[later].report_on(owner_id, version) is some(report) {
          report.outcome is :no_reply | :spoke
        }
      }
  }
}

pub spec fn ends_in_consent(reports: [Report]) -> Bool {
  any i in 0..reports.size {
    reports[i].outcome is :agrees
      and every later in i + 1..reports.size { reports[later].outcome is :no_reply | :spoke }
  }
}

// This and the next say the same of a signature, which only a no or a void ends.
pub spec fn shows_signature(entries: [Entry], owner_id: Str, version: Int) -> Bool {
  any i in 0..entries.size {
    entries[i].report_on(owner_id, version) is some(given)
      and given.outcome is :agrees
      and given.signature is not none
      and every later in i + 1..entries.size {
        if entries[later].report_on(owner_id, version) is some(report) {
          report.outcome is :no_reply | :spoke | :agrees
        }
      }
  }
}

pub spec fn ends_in_signature(reports: [Report]) -> Bool {
  any i in 0..reports.size {
    reports[i].outcome is :agrees
      and reports[i].signature is not none
      and every later in i + 1..reports.size {
        reports[later].outcome is :no_reply | :spoke | :agrees
      }
  }
}

spec fn is_standing_yes(reports: [Report], i: Int) -> Bool {
  0 <= i < reports.size and reports[i].outcome is :agrees and every later in i + 1..reports.size {
    reports[later].outcome is :no_reply | :spoke | :agrees
  }
}

spec fn ends_in(reports: [Report], answer: Outcome) -> Bool {
  any i in 0..reports.size {
    reports[i].outcome == answer
      and every later in i + 1..reports.size { reports[later].outcome is :no_reply | :spoke }
  }
}

pub proof fn picking_keeps_consent(entries: [Entry], owner_id: Str, version: Int) {
  claim shows_consent(entries, owner_id, version)
    == ends_in_consent(entries.filter_map(entry => entry.report_on(owner_id, version)))

  if entries.size > 0 {
    picking_keeps_consent(entries[..entries.size - 1], owner_id, version)
  }
}

pub proof fn picking_keeps_signature(entries: [Entry], owner_id: Str, version: Int) {
  claim shows_signature(entries, owner_id, version)
    == ends_in_signature(entries.filter_map(entry => entry.report_on(owner_id, version)))

  if entries.size > 0 {
    picking_keeps_signature(entries[..entries.size - 1], owner_id, version)
  }
}
