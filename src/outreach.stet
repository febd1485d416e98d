// Recording contacts with owners, and their answers.
import calls { Seen }
import server/backend { Tx, User }
import ./access
import ./dates
import ./history { Report }
import ./lease { Lease }
import ./outreach_spec { Call }
import ./signing { Entitlement, Signature }
import ./state { State }
import ./texts { Place }

// Who is being asked about which wording. `answer_count` shows whether a colleague has recorded an
// answer of theirs since a screen was drawn.
pub data Question { lease_id: Text, version: Int, owner_id: Text, answer_count: Int }

pub fn Question.new(lease_id: Str, version: Int, owner_id: Str, reports: [Report]) -> Question {
  Question {
    lease_id,
    version,
    owner_id,
    answer_count: reports.count(it => it.outcome.is_decisive()),
  }
}

// `signer_changes` is the `change_count` of the signer whom staff were shown.
pub data SignedForm { filed_in: Place, signer_changes: Int }

// Whether staff hold a signed form, which they have to say of a consent.
pub type Paper = unsigned | signed(SignedForm)

// A signature is only ever made here, from `paper`, so any that `report` comes with is dropped.
export mutation record(
  user: User,
  edit db: State,
  edit tx: Tx,
  asked: Seen<Question>,
  report: Report,
  paper: Paper? = none,
) {
  spec call = Call { before: old db, now: (old tx).now, asked: asked.value, report, paper }

  // It saves just what was sent, and never against old wording or for an earlier signer.
  claim if succeeds { call.is_saved_once(db) }
  claim if succeeds { call.is_about_current_terms() }
  claim if succeeds and paper is some(:signed(_)) { call.has_form_from_current_signer() }

  // Only a consent can turn anything else into a yes, and not one that's older than a no.
  claim if call.has_consent_in(db) and not call.has_consent_in(old db) {
    report.outcome is :agrees and not call.has_later_no_in(db)
  }

  // Only a signed form brings a signature, so a spoken yes never revives one that was withdrawn.
  claim if call.has_signature_in(db) and not call.has_signature_in(old db) {
    paper is some(:signed(_))
  }

  // These three kinds of report are always accepted.
  claim if call.is_ordinary() and call.is_first_answer() { succeeds }
  claim if call.is_ordinary() and call.is_signed_form() { succeeds }
  claim if call.is_ordinary() and call.is_withdrawal() { succeeds }

  Question { lease_id, version, owner_id, .. } = asked.value
  is_withdrawal = report.outcome is :withdraws
  saved = if is_withdrawal {
    access.unapproved_lease(db, user, lease_id)
  } else {
    access.open_lease(db, user, lease_id)
  }

  if version != saved.version() {
    fail calls.invalid(
      "The terms have changed, so nothing can be recorded against version {version}. Ask the owner about version {saved.version()}."
    )
  }

  if not is_withdrawal and not db.has_share(saved.tract_id, owner_id) {
    fail calls.invalid("That owner has no share of this tract now.")
  }

  earlier = db.current_reports(lease_id, saved, owner_id)
  asked.check_unchanged(
    Question(lease_id, version, owner_id, earlier),
    message: "A colleague has just recorded an answer for this owner. Read it before you add yours.",
  )
  var made = Report { ..report, signature: none }
  if paper is some(:signed(form)) {
    made.signature = signature_on(db, user, saved, owner_id, report, form)
  }

  check_outcome(made, paper, earlier)
  check_dates(made, earlier, saved, tx.now)
  db.add_entry(edit tx, lease_id, version, :reported(owner_id, made))
}

fn signature_on(
  db: State,
  user: User,
  saved: Lease,
  owner_id: Str,
  report: Report,
  form: SignedForm,
) -> Signature {
  if report.outcome is not :agrees {
    fail calls.invalid("Only a consent is recorded with a signed form.")
  }

  owner = access.owner(db, user, owner_id)
  entitled = Entitlement(owner.name, owner.appointments)
  if form.signer_changes != entitled.change_count {
    fail calls.invalid(
      "Who signs for this owner has changed. Cancel, and check that {entitled.signer.name} signed the form."
    )
  }

  if entitled.since is some(since) and report.day < since {
    fail calls.invalid(
      "{entitled.signer.name} has been the one to sign since {since}, so an earlier signature can't be recorded.",
      field: "day",
    )
  }

  share = db.ownership_under(saved).share_of(owner_id) else panic("only an owner consents")
  Signature { signer: entitled.signer, filed_in: form.filed_in, share }
}

fn check_outcome(report: Report, paper: Paper?, earlier: [Report]) {
  if history.objection(history.stance(earlier), report.outcome) is some(reason) {
    fail calls.invalid(reason)
  }

  if report.outcome is :agrees and paper is none {
    fail calls.invalid("Say whether you hold a signed form.", field: "paper")
  }

  if report.outcome is :mistake and report.note.is_blank() {
    fail calls.invalid("Say what the mistake was.", field: "note")
  }
}

fn check_dates(report: Report, earlier: [Report], saved: Lease, now: Moment) {
  dates.check_has_come(report.day, now, "day")
  if report.day < saved.current.issued_on {
    fail calls.invalid(
      "These terms were issued on {saved.current.issued_on}. Anything before that was about other wording.",
      field: "day",
    )
  }

  // Otherwise a consent form that was slow in the mail could undo a later withdrawal. One that
  // only confirms a later yes does no harm.
  if report.outcome is :agrees | :declines | :withdraws
      and history.standing_answer(earlier) is some(answer)
      and report.day < answer.day
      and not (report.signature is not none and answer.outcome is :agrees) {
    fail calls.invalid("They gave a later answer on {answer.day}, which stands.", field: "day")
  }

  // After a void no answer stands, but the withdrawal may still have been real.
  if report.outcome is :agrees
      and history.last_refusal(earlier) is some(refused_on)
      and report.day < refused_on {
    fail calls.invalid(
      "They're on record as saying no on {refused_on}, so an earlier consent can't count. If that record was the mistake, ask them again.",
      field: "day",
    )
  }

  if report.follow_up is some(next) and next < report.day {
    fail calls.invalid("A follow-up can't be before the contact.", field: "follow_up")
  }
}
