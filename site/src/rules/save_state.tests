test "a failed save stays named through more failures and other tabs' saves, until one succeeds" {
  failed = SaveState.saved.after_own_save(true)
  named = failed.naming("The trip")
  overtaken = named.after_own_save(true).after_other_tabs_save()
  expect failed == :unsaved(none) and named == :unsaved("The trip")
  expect overtaken == :overtaken("The trip") and overtaken.after_own_save(true) == overtaken
  expect overtaken.naming(none) == :overtaken(none)
  expect [failed, named, overtaken].all(state => state.after_own_save(false) == :saved)
}

test "a tab with nothing unsaved is never overtaken" {
  expect SaveState.saved.after_other_tabs_save() == :saved
}
