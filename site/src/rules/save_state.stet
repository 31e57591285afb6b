// Whether the book that a tab shows is the one that's saved in the browser. Every state that a tab
// can be in is here, with every way from one to another.

// `change` names what the family was told isn't saved, such as "The trip", if anything was.
pub type SaveState =
  | saved
  // The tab's last save failed. Its next change tries again, with all that it has.
  | unsaved(change: Text?)
  // Another tab has saved since then, so this one can't without erasing that tab's work.
  | overtaken(change: Text?)

pub fn SaveState.unsaved_change(self) -> Text? {
  match self {
    :saved => none
    :unsaved(change) | :overtaken(change) => change
  }
}

// An overtaken tab's save only goes through if it has taken back all that it hadn't saved.
pub fn SaveState.after_own_save(self, has_failed: Bool) -> SaveState {
  if not has_failed { return :saved }
  if self == :saved { :unsaved(none) } else { self }
}

// A tab with nothing unsaved just takes the other's book.
pub fn SaveState.after_other_tabs_save(self) -> SaveState {
  if self == :saved { :saved } else { :overtaken(@unsaved_change()) }
}

pub fn SaveState.naming(self, change: Text?) -> SaveState {
  match self {
    :saved => :saved
    :unsaved(_) => :unsaved(change)
    :overtaken(_) => :overtaken(change)
  }
}
