// Recording contacts with owners, and their answers.
import calls { Seen }
import time
import server/backend { Tx, User }
import ./access
import ./consent
import ./dates
import ./history { Report }
import ./lease { Lease }
import ./signing { Entitlement, Signature }
import ./state { EntryKey, State }
import ./texts { Place }

// Who is being asked about which wording. `answer_count` shows whether a colleague has recorded an
// answer of theirs since a screen was drawn.
pub data Question { lease_id: Text, version: Int, owner_id: Text, answer_count: Int }

pub fn Question.new(lease_id: Str, version: Int, owner_id: Str, reports: [Report]) -> Question {
  Question {
    lease_id,
    version,
    owner_id,
    answer_count: reports.count(it => it.outcome.is_decisive()),
  }
}

// `signer_changes` is the `change_count` of the signer whom staff were shown.
pub data SignedForm { filed_in: Place, signer_changes: Int }

// Whether staff hold a signed form, which they have to say of a consent.
pub type Paper = unsigned | signed(SignedForm)

// A signature is only ever made here, from `paper`, so any that `report` comes with is dropped.
export mutation record(
  user: User,
  edit db: State,
  edit tx: Tx,
  asked: Seen<Question>,
  report: Report,
  paper: Paper? = none,
) {
  spec question = asked.value
  spec asked_about = (old db).leases.row(question.lease_id)

  // An answer to any wording but the current one is refused.
  claim if succeeds {
    asked_about is some(open) and open.version() == question.version
  }

  // It saves just what was sent, once, for the lease, the version and the owner that were asked.
  claim if succeeds {
    any key: EntryKey {
      key.0 == question.lease_id
        and (old db).entries.row(key) is none
        and consent.report_at(db, key, question.version, question.owner_id) is some(kept)
        and kept == Report { ..report, signature: kept.signature }
        and match paper {
          some(:signed(form)) => kept.signature?.filed_in == form.filed_in
          else => kept.signature is none
        }
        and db.entries.differs_only_at((old db).entries, key)
    }
  }

  // Only a consent can turn anything else into a yes, and not one that's older than a no.
  spec had_agreed = consent.is_given(old db, question.lease_id, question.version, question.owner_id)
  claim if not had_agreed
      and consent.is_given(db, question.lease_id, question.version, question.owner_id) {
    report.outcome is :agrees
      and not consent.is_refused_after(
        db, question.lease_id, question.version, question.owner_id, report.day,
      )
  }

  // Only a signed form brings a signature, so a spoken yes never revives one that was withdrawn.
  claim if not consent.is_signed(old db, question.lease_id, question.version, question.owner_id)
      and consent.is_signed(db, question.lease_id, question.version, question.owner_id) {
    paper is some(:signed(_))
  }

  // It's refused if the signer has changed since staff were shown who that was.
  claim if succeeds and paper is some(:signed(form)) {
    (old db).owners.row(question.owner_id)?.appointments.size == form.signer_changes
  }

  // An owner's first answer is accepted, on any day from the terms' own up to today.
  claim if asked_about is some(open)
      and open.closing is none
      and open.version() == question.version
      and consent.shares_under(old db, open)?.parts.has(question.owner_id) == true
      and question.answer_count == 0
      and (every key: EntryKey {
        key.0 != question.lease_id
          or consent.report_at(old db, key, question.version, question.owner_id) is none
      })
      and report.outcome is :agrees | :declines
      and open.current.issued_on <= report.day <= time.date((old tx).now + 14h)
      and report.follow_up is none
      and (paper is some(:unsigned) or (paper is none and report.outcome is :declines)) {
    succeeds
  }

  // So is the right person's signed form, whatever yeses came before it, unless a no came after it.
  claim if asked_about is some(open)
      and open.closing is none
      and open.version() == question.version
      and consent.shares_under(old db, open)?.parts.has(question.owner_id) == true
      and question.answer_count
        == (old db).current_reports(question.lease_id, open, question.owner_id)
          .count(it => it.outcome.is_decisive())
      and report.outcome is :agrees
      and paper is some(:signed(form))
      and (old db).owners.row(question.owner_id) is some(owner)
      and form.signer_changes == owner.appointments.size
      and (owner.appointments.last()?.day else report.day) <= report.day
      and open.current.issued_on <= report.day <= time.date((old tx).now + 14h)
      and not consent.is_refused_after(
        old db,
        question.lease_id,
        question.version,
        question.owner_id,
        report.day,
      )
      and report.follow_up is none {
    succeeds
  }

  // Nobody is held to a consent. Short of an approval, it can be withdrawn from the day that it was
  // given, whatever has become of the lease or of their share.
  claim if had_agreed
      and asked_about is some(agreed_to)
      and agreed_to.closing?.ending != :approved
      and agreed_to.version() == question.version
      and question.answer_count
        == (old db).current_reports(question.lease_id, agreed_to, question.owner_id)
          .count(it => it.outcome.is_decisive())
      and report.outcome is :withdraws
      and agreed_to.current.issued_on <= report.day <= time.date((old tx).now + 14h)
      and (every key: EntryKey {
        if key.0 == question.lease_id
            and consent.report_at(old db, key, question.version, question.owner_id) is some(given) {
          given.outcome is not :agrees or given.day <= report.day
        }
      })
      and report.follow_up is none
      and paper is not some(:signed(_)) {
    succeeds
  }

  Question { lease_id, version, owner_id, .. } = asked.value
  is_withdrawal = report.outcome is :withdraws
  saved = if is_withdrawal {
    access.unapproved_lease(db, user, lease_id)
  } else {
    access.open_lease(db, user, lease_id)
  }

  if version != saved.version() {
    fail calls.invalid(
      "The terms have changed, so nothing can be recorded against version {version}. Ask the owner about version {saved.version()}."
    )
  }

  if not is_withdrawal and not db.has_share(saved.tract_id, owner_id) {
    fail calls.invalid("That owner has no share of this tract now.")
  }

  earlier = db.current_reports(lease_id, saved, owner_id)
  asked.check_unchanged(
    Question(lease_id, version, owner_id, earlier),
    message: "A colleague has just recorded an answer for this owner. Read it before you add yours.",
  )
  var made = Report { ..report, signature: none }
  if paper is some(:signed(form)) {
    made.signature = signature_on(db, user, saved, owner_id, report, form)
  }

  check_outcome(made, paper, earlier)
  check_dates(made, earlier, saved, tx.now)
  db.add_entry(edit tx, lease_id, version, :reported(owner_id, made))
}

fn signature_on(
  db: State,
  user: User,
  saved: Lease,
  owner_id: Str,
  report: Report,
  form: SignedForm,
) -> Signature {
  if report.outcome is not :agrees {
    fail calls.invalid("Only a consent is recorded with a signed form.")
  }

  owner = access.owner(db, user, owner_id)
  entitled = Entitlement(owner.name, owner.appointments)
  if form.signer_changes != entitled.change_count {
    fail calls.invalid(
      "Who signs for this owner has changed. Cancel, and check that {entitled.signer.name} signed the form."
    )
  }

  if entitled.since is some(since) and report.day < since {
    fail calls.invalid(
      "{entitled.signer.name} has been the one to sign since {since}, so an earlier signature can't be recorded.",
      field: "day",
    )
  }

  share = db.ownership_under(saved).share_of(owner_id) else panic("only an owner consents")
  Signature { signer: entitled.signer, filed_in: form.filed_in, share }
}

fn check_outcome(report: Report, paper: Paper?, earlier: [Report]) {
  if history.objection(history.stance(earlier), report.outcome) is some(reason) {
    fail calls.invalid(reason)
  }

  if report.outcome is :agrees and paper is none {
    fail calls.invalid("Say whether you hold a signed form.", field: "paper")
  }

  if report.outcome is :mistake and report.note.is_blank() {
    fail calls.invalid("Say what the mistake was.", field: "note")
  }
}

fn check_dates(report: Report, earlier: [Report], saved: Lease, now: Moment) {
  dates.check_has_come(report.day, now, "day")
  if report.day < saved.current.issued_on {
    fail calls.invalid(
      "These terms were issued on {saved.current.issued_on}. Anything before that was about other wording.",
      field: "day",
    )
  }

  // Otherwise a consent form that was slow in the mail could undo a later withdrawal. One that
  // only confirms a later yes does no harm.
  if report.outcome is :agrees | :declines | :withdraws
      and history.standing_answer(earlier) is some(answer)
      and report.day < answer.day
      and not (report.signature is not none and answer.outcome is :agrees) {
    fail calls.invalid("They gave a later answer on {answer.day}, which stands.", field: "day")
  }

  // After a void no answer stands, but the withdrawal may still have been real.
  if report.outcome is :agrees
      and history.last_refusal(earlier) is some(refused_on)
      and report.day < refused_on {
    fail calls.invalid(
      "They're on record as saying no on {refused_on}, so an earlier consent can't count. If that record was the mistake, ask them again.",
      field: "day",
    )
  }

  if report.follow_up is some(next) and next < report.day {
    fail calls.invalid("A follow-up can't be before the contact.", field: "follow_up")
  }
}
