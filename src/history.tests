import ./helpers { report }

fn stance_after(outcomes: [Outcome]) -> Stance { stance(outcomes.map(outcome => report(outcome))) }

test "an owner is only reached once someone has spoken with them" {
  expect stance_after([]) is :not_reached
  expect stance_after([:no_reply, :no_reply]) is :not_reached
  expect stance_after([:spoke, :no_reply]) is :reached
}

test "the latest answer stands through later contacts" {
  expect stance_after([:declines, :agrees, :no_reply, :spoke]) is :awaiting_signature
  expect stance_after([:declines, :spoke]) is :declines
  expect stance_after([:agrees, :withdraws, :no_reply]) is :withdrew
}

test "voiding a mistake starts over, and never brings back a consent" {
  expect stance_after([:spoke, :agrees, :withdraws, :mistake]) is :not_reached
  expect stance_after([:declines, :mistake, :spoke]) is :reached
}
