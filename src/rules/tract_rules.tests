import ./breaking { breaks, is_only_for_officers, set_share }

test "only an officer changes a tract or its shares" {
  expect is_only_for_officers(db => set_share(edit db, "2/3", share_changes: 1))
}

test "each change of a tract's shares is counted" {
  expect breaks("is counted", db => set_share(edit db, "2/3", share_changes: 0))
  expect breaks("is counted", db => set_share(edit db, "1/2", share_changes: -1))
}
