// Whether quitting asks first, and what becomes of the draft. Files can come and go while the
// editor is open, so this goes by what's in the folder at that moment.

pub type FolderState =
  // design.json holds a design, which may have taken the place of this editor's.
  | has_saved_design
  // The design that this editor opened or saved is no longer there.
  | lost_saved_design
  // This editor opened only a draft, which is no longer there.
  | lost_opened_draft
  // This editor hasn't had a saved design, and the folder has lost nothing.
  | never_saved

// What would be left of the screen's design if the editor ended now.
pub data Situation {
  folder: FolderState,
  has_unsaved_changes: Bool,
  // There's a draft, and it's one that this editor opened or wrote.
  has_own_draft: Bool,
  // The draft holds the screen's design, as it is now.
  is_in_draft: Bool,
  // The draft would hold the screen's design after the step `:restore`. This differs from
  // `is_in_draft` only when a save has failed, since a save writes the draft first.
  is_in_restored_draft: Bool,
}

// Why `q` asks, and what the user has to know before discarding.
pub table Question | warning: Str? {
  changes          | none
  deletes_draft    | "Discarding deletes the draft."
  last_copy        | "The folder no longer has the design that you had there."
}

// Returns none if quitting would lose nothing.
pub fn Situation.question(self) -> Question? {
  match @folder {
    :has_saved_design if not @has_unsaved_changes => none

    // Discarding goes back to the saved design, so a draft beside it has to go too.
    :has_saved_design => if @has_own_draft { :deletes_draft } else { :changes }

    // With no saved design the draft is never removed, so a design that's in it is safe.
    _ if @is_in_restored_draft => none

    // So is one that a failed save left there, since that draft stands in for the lost design.
    :lost_saved_design if @is_in_draft => none

    // The screen may have the last copy, even if nothing on it has changed.
    :lost_saved_design | :lost_opened_draft => :last_copy

    // A new design that's still blank isn't worth a question.
    :never_saved => if @has_unsaved_changes { :changes } else { none }
  }
}

// How the user left the editor.
pub type Exit =
  | interrupted          // By Ctrl-C, a signal or a closed terminal, with no chance to ask.
  | quit                 // By `q` when there was no question, or by "save and quit".
  | discarded(Question)  // By answering this question with "discard".

pub type DraftStep =
  | write  // The screen's design becomes the draft.
  | remove
  | restore  // A failed save's draft goes back to the one that was opened, if any. Another stays.
  | leave

pub fn Situation.draft_step(self, exit: Exit) -> DraftStep {
  // Unless I discard it, the screen's design ends up in the draft, or has no need to.
  claim exit is :discarded(_)
    or result is :write
    or (result is :leave and @is_in_draft)
    or (result is :restore and @is_in_restored_draft)
    or (not @has_unsaved_changes and @folder is :has_saved_design | :never_saved)

  // A draft is only removed beside a saved design, and with unsaved changes only if I was told.
  claim if result is :remove {
    @folder is :has_saved_design
      and (not @has_unsaved_changes or exit is :discarded(:deletes_draft))
  }

  match exit {
    // The user was warned, but the saved design could have gone while the question was open.
    :discarded(:deletes_draft) if @folder is :has_saved_design => :remove

    // Only this visit's changes are discarded, and a failed save may have put them in the draft.
    :discarded(_) => :restore

    // There's something to lose, and the user hasn't agreed to lose it.
    _ if @question() is not none => :write

    // Nothing is unsaved, so a draft would only bring back changes that have been taken out.
    _ if @folder is :has_saved_design => :remove

    // There's no saved design to fall back on, so an interruption always keeps what it cut short,
    // even if the draft has it already.
    :interrupted if @has_unsaved_changes or @folder is :lost_saved_design => :write

    // `q` didn't ask, because one form of the draft holds the design or it's blank. Keep that form.
    else => if @is_in_restored_draft { :restore } else { :leave }
  }
}
