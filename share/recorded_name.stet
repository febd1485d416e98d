// What an owner or a member of staff was called when something was recorded, and is called today.
pub data RecordedName { then: Text, today: Text }

pub fn RecordedName.has_changed(self) -> Bool { @then != @today }

pub fn RecordedName.worded(self) -> Text {
  if @has_changed() { "{@then} (now {@today})" } else { @then }
}
