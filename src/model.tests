// Takes a lease through generated steps, on the real server and in a plain model of NOTES.md. Both
// have to accept the same steps, and show the same figures. The model calls none of the app's code.
import calls { Edit, Seen }
import random
import time
import server/scenarios { kill, start, wait }
import ../share/fraction { Fraction, fraction }
import ./helpers {
  close_as, grazing, holding_of, lease_among, page_of, pass_to_heirs, Proposal, reopen, ruth,
  signed_in, take_off,
}
import ./history { Outcome, Report }
import ./lease { Ending }
import ./main { play }
import ./outreach { Paper, Question, SignedForm }
import ./poll { Stance, Verdict }
import ./representatives { Representation }
import ./shares
import ./texts { Name }

const names: [Str] = ["Ada", "Ben", "Cal"]
const max_steps = 24
const twelfth: Int = 1 << max_steps  // so that a share can be halved at every step
const whole = 12 * twelfth

type Person = Int where 0 <= it < 3
type Twelfths = Int where 1 <= it <= 8
type Day = Int where 0 <= it <= 2  // The current terms were issued on day 0, and today is day 2.

data Said { outcome: Outcome, day: Day, is_signed: Bool = false }
type Conversation = List<Said> where it.size <= 6

type Step =
  | record(Person, Conversation)
  | set_share(Person, Twelfths)
  | take_off(Person)
  | pass_to_the_others(Person)
  | appoint(Person, Day)
  | end_appointment(Person, Day)
  | revise
  | close(Ending)
  | reopen
  | crash

type Steps = List<Step> where it.size <= max_steps

// ## The model

// `signed` says who signed, on what day and holding how much.
data Position {
  stance: Stance = :not_reached,
  answered_on: Day = 0,
  refused_on: Day = 0,
  signed: (Text, Day, Int)? = none,
}

data Signing { has_guardian: Bool = false, since: Day = 0, change_count: Int = 0 }

data Model {
  held: List<Int> = [6 * twelfth, 3 * twelfth, 2 * twelfth],
  positions: List<Position> = List.filled(3, Position {}),
  answer_counts: List<Int> = [0, 0, 0],
  signing: List<Signing> = List.filled(3, Signing {}),
  version: Int = 1,
  closed: (Ending, List<Int>)? = none,
}

// Returns none if the report has to be refused.
fn Position.after(self, said: Said) -> Position? {
  Said { outcome, day, is_signed } = said
  has_agreed = @stance is :awaiting_signature | :signed
  if is_signed and outcome is not :agrees { return none }
  if outcome is :agrees | :declines | :withdraws and day < @answered_on {
    if not (is_signed and has_agreed) { return none }
  }

  refusal = Position { stance: :declines, answered_on: day, refused_on: max(day, @refused_on) }
  match outcome {
    :spoke if @stance is :not_reached => Position { ..self, stance: :reached }
    :no_reply | :spoke => self
    :agrees if day >= @refused_on => Position {
      ..self,
      stance: if is_signed or @stance is :signed { :signed } else { :awaiting_signature },
      answered_on: max(day, @answered_on),
    }
    :declines if not has_agreed => refusal
    :withdraws if has_agreed => Position { ..refusal, stance: :withdrew }
    :mistake if @stance is not :not_reached => Position { refused_on: @refused_on }
    else => none
  }
}

fn Model.weights(self) -> List<Int> {
  if @closed is some((_, kept)) { kept } else { @held }
}

fn Model.weights_of(self, stances: [Stance]) -> List<Int> {
  var found = List<Int>()
  for person, weight in @weights() {
    if stances.has(@positions[person].stance) { found.push(weight) }
  }

  found
}

fn date_of(day: Day) -> time.Date { time.date(Clock.now() - 24h * (2 - day)) }

fn share(parts: Int) -> Fraction { fraction("{parts}/{whole}") }

// ## Taking a step in both

data Office { lease: Proposal, ids: List<Text> }

fn is_accepted(call: fn() fails calls.CallError) -> Bool {
  call() catch e {
    expect e.kind is :invalid
    return false
  }

  true
}

fn record(office: Office, edit model: Model, person: Person, said: Said) {
  (lease, owner_id) = (office.lease, office.ids[person])
  answer_count = model.answer_counts[person]
  question = page_of(lease).owners.first_where(it => it.holding.owner_id == owner_id)?.question
    else Question { lease_id: lease.id, version: model.version, owner_id, answer_count }
  signing = model.signing[person]
  report = Report { outcome: said.outcome, method: :mail, day: date_of(said.day), note: "A note" }
  paper: Paper = if said.is_signed {
    :signed(SignedForm { filed_in: "Drawer 4", signer_changes: signing.change_count })
  } else {
    :unsigned
  }

  is_too_early = said.is_signed and said.day < signing.since
  is_asked = model.closed is none and model.held[person] > 0 and not is_too_early
  may_withdraw = said.outcome is :withdraws and model.closed?.0 != :approved
  next = if is_asked or may_withdraw { model.positions[person].after(said) } else { none }
  expect is_accepted(
    () => lease.officer.send(Server.outreach.record(Seen.of(question), report, paper))
  ) == (next is not none)
  model.positions[person] = next else return
  if said.outcome is not :no_reply | :spoke { model.answer_counts[person] += 1 }
  if said.is_signed {
    signer = if signing.has_guardian { "Ruth Elk" } else { names[person] }
    model.positions[person].signed = (signer, said.day, model.held[person])
  }
}

fn set_guardian(office: Office, edit model: Model, person: Person, has_guardian: Bool, since: Day) {
  was = model.signing[person]
  seen = Seen.of(Representation { owner_id: office.ids[person], change_count: was.change_count })
  call = if has_guardian {
    Server.representatives.appoint(seen, ruth(), date_of(since))
  } else {
    Server.representatives.end(seen, date_of(since))
  }

  is_allowed = has_guardian or was.has_guardian
  expect is_accepted(() => office.lease.officer.send(call)) == is_allowed
  if is_allowed {
    model.signing[person] = Signing { has_guardian, since, change_count: was.change_count + 1 }
  }
}

fn set_share(office: Office, edit model: Model, person: Person, parts: Int) {
  Proposal { officer, tract_id, .. } = office.lease
  had = model.held[person]
  fits = model.held.sum() - had + parts <= whole
  expect fits == is_accepted(() => if had == 0 {
    officer.send(Server.shares.add(tract_id, names[person], share(parts)))
  } else {
    _ = officer.send(
      Server.shares.change(tract_id, office.ids[person], Edit.of(share(had), share(parts)))
    )
  })

  if fits { model.held[person] = parts }
}

fn take_step(edit office: Office, edit model: Model, step: Step) {
  lease = office.lease
  is_open = model.closed is none
  match step {
    :record(person, conversation) => for said in conversation {
      record(office, edit model, person, said)
    }
    :set_share(person, twelfths) => set_share(office, edit model, person, twelfths * twelfth)
    :take_off(person) => if model.held[person] > 0 {
      take_off(lease, names[person])
      model.held[person] = 0
    }
    :pass_to_the_others(person) => if model.held[person] > 0 {
      heirs = [(person + 1) % 3, (person + 2) % 3]
      pass_to_heirs(lease, names[person], heirs.map(heir => Name(names[heir])))
      for heir in heirs { model.held[heir] += model.held[person] / 2 }
      model.held[person] = 0
    }
    :appoint(person, day) => set_guardian(office, edit model, person, true, day)
    :end_appointment(person, day) => set_guardian(office, edit model, person, false, day)
    :revise => {
      expect is_accepted(() => lease.revise(grazing("${model.version}"))) == is_open
      if not is_open { return }
      signing = model.signing.map(it => Signing { ..it, since: 0 })  // The new day 0 is today.
      model = Model { held: model.held, signing, version: model.version + 1 }
      wait(48h)
      office.lease.officer = signed_in("admin")  // A long run would outlast one session.
    }
    :close(ending) => {
      may_close = is_open and (ending is :dropped or model.weights_of([:signed]).sum() > whole / 2)
      expect is_accepted(() => close_as(lease, ending)) == may_close
      if may_close { model.closed = (ending, model.held) }
    }
    :reopen => {
      expect is_accepted(() => reopen(lease)) != is_open
      model.closed = none
    }
    :crash => {
      kill()
      start([])
    }
  }
}

fn is_same_signature(shown: Report?, expected: (Text, Day, Int)?) -> Bool {
  (signer, day, held) = expected else return shown is none
  shown?.day == date_of(day)
    and shown?.signature is some(signature)
    and signature.signer.name == signer
    and (signature.signer.capacity == :guardian) == (signer == "Ruth Elk")
    and signature.share == share(held)
}

fn compare(office: Office, model: Model) {
  page = page_of(office.lease)
  expect page.summary.version == model.version and page.summary.ending == model.closed?.0
  for person, weight in model.weights() {
    shown = page.owners.filter(it => it.holding.name == names[person])
    expect shown.size == min(weight, 1)
    expect shown.all(
      it => it.holding.share == share(weight) and it.stance == model.positions[person].stance
    )
    expect shown.all(it => is_same_signature(it.signed, model.positions[person].signed))
  }

  tally = page.summary.tally
  agreed = model.weights_of([:awaiting_signature, :signed]).sum()
  signed = model.weights_of([:signed]).sum()
  opposed = model.weights_of([:declines, :withdrew]).sum()
  undecided = model.weights_of([:not_reached, :reached]).sorted().reversed()
  expect tally.consenting == share(agreed) and tally.opposed == share(opposed)
  expect tally.signed == share(signed) and tally.awaiting_signature == share(agreed - signed)
  expect tally.undecided == share(undecided.sum())
  expect tally.unlisted == share(whole - model.weights().sum())
  expect tally.shortfall == share(max(whole / 2 - agreed, 0))

  verdict: Verdict = if signed > whole / 2 {
    :met
  } else if agreed > whole / 2 {
    :awaiting_signatures
  } else if agreed + undecided.sum() > whole / 2 {
    :within_reach
  } else if opposed < whole / 2 {
    :needs_unlisted
  } else {
    :out_of_reach
  }

  expect tally.verdict == verdict

  (counted, to_ask) = if verdict is :awaiting_signatures {
    (signed, model.weights_of([:awaiting_signature]).sorted().reversed())
  } else {
    (agreed, undecided)
  }

  var needed = 0
  if verdict is :within_reach | :awaiting_signatures and model.closed is none {
    while counted + to_ask[..needed].sum() <= whole / 2 { needed += 1 }
  }

  expect tally.owners_needed == needed
  expect page.owners.filter(it => it.is_needed).map(it => "{it.holding.share}")
    == to_ask[..needed].map(parts => "{share(parts)}")
}

fn play_both(steps: [Step]) {
  play(() => {
    var model = Model {}
    held: [(Str, Str)] = [("Ada", "6/12"), ("Ben", "3/12"), ("Cal", "2/12")]
    lease = lease_among(held, issued_on: "{date_of(0)}")
    ids = names.map(name => holding_of(lease.officer, lease.tract_id, name).owner_id)
    var office = Office { lease, ids }

    for step in steps {
      take_step(edit office, edit model, step)
      compare(office, model)
    }
  })
}

test "the server agrees with a plain model of a lease" (steps: Steps) with scenarios {
  set_time_limit(5m)
  play_both(steps)
}

// Generated lists shrink well, but seldom get as far as an approval, or an answer after a void.
test "it agrees through a long run of answers too" with scenarios {
  set_time_limit(5m)
  var rng = random.new(u64(each(0..8)))
  var steps = List<Step>()
  for _ in 0..12 {
    for _ in 0..4 {
      steps.push(:record(rng.below(3), draw_conversation(edit rng)))
      (whose, day) = (rng.below(3), rng.below(3))
      steps.push(
        if rng.below(2) == 0 { :appoint(whose, day) } else { :end_appointment(whose, day) }
      )
    }

    // Drawn answers seldom leave enough signatures standing for an approval.
    signing = Said { outcome: :agrees, day: 2, is_signed: true }
    for _ in 0..2 {
      steps += [:close(:approved), :record(rng.below(3), [signing])]
    }

    (person, twelfths) = (rng.below(3), 1 + rng.below(8))
    steps += [:close(:approved), :pass_to_the_others(person), :take_off(rng.below(3)), :reopen]
    steps += [:set_share(person, twelfths), :close(:approved), :revise, :reopen, :revise]
    for anyone in 0..3 { steps.push(:set_share(anyone, 4)) }
  }

  play_both(steps)
}

test "it agrees on what's recorded while a lease is closed or an owner is off the tract"
    with scenarios {
  set_time_limit(5m)
  interruptions: [List<Step>] = [
    [:close(:dropped)],
    [:close(:approved)],
    [:take_off(0)],
    [:pass_to_the_others(0)],
    [:close(:dropped), :take_off(0)],
    [:take_off(0), :close(:dropped)],
    [:close(:approved), :take_off(0), :reopen],
  ]
  var steps = List<Step>()
  for person in 0..3 {
    steps.push(:record(person, [Said { outcome: :agrees, day: 1, is_signed: true }]))
  }

  steps += interruptions[each(0..interruptions.size)]
  for day in 0..3 {
    steps.push(:record(0, [Said { outcome: :agrees, day, is_signed: true }]))
    for outcome in Outcome.all { steps.push(:record(0, [Said { outcome, day }])) }
  }

  play_both(steps + [:crash, :reopen, :set_share(0, 1), :close(:approved)])
}

fn draw_conversation(edit rng: random.Rng) -> Conversation {
  outcomes: [Outcome] = [:agrees, :agrees, :agrees, :declines, :withdraws, :mistake, :spoke]
  var conversation = List<Said>()
  for _ in 0..5 {
    outcome = outcomes[rng.below(outcomes.size)]
    is_signed = outcome is :agrees and rng.below(2) == 0
    conversation.push(Said { outcome, day: rng.below(3), is_signed })
  }

  conversation
}
