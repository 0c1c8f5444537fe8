// Whether quitting asks first, and what becomes of the draft. Files can come and go while the
// editor is open, so this goes by what's in the folder at that moment.

pub type Place =
  // design.json holds a design, which may have taken the place of this editor's.
  | saved
  // The design that this editor opened or saved is no longer there.
  | missing
  // There was only a draft, which is no longer there.
  | draft_missing
  | never_saved

// What would be left of the screen's design if the editor ended now.
pub data Situation {
  place: Place,
  has_unsaved_changes: Bool,
  has_own_draft: Bool,
  is_in_draft: Bool,
  // The same, once a draft that a failed save wrote has been taken back.
  is_in_earlier_draft: Bool,
}

// Why `q` asks, and what the user has to know before discarding.
pub table Question | warning: Str? {
  changes          | none
  deletes_draft    | "Discarding deletes the draft."
  last_copy        | "The folder no longer has the design that you had there."
}

pub fn Situation.question(self) -> Question? {
  if @place is :saved {
    if not @has_unsaved_changes { return none }
    return if @has_own_draft { :deletes_draft } else { :changes }
  }

  if @is_in_earlier_draft or (@place is :missing and @is_in_draft) { return none }
  if @place is not :never_saved { return :last_copy }
  if @has_unsaved_changes { :changes } else { none }
}

pub type Ending = interrupted | quit | discarded(Question)

pub type DraftStep =
  | write  // The screen's design becomes the draft.
  | remove
  | take_back  // Only what a failed save did to the draft is undone.
  | leave

pub fn Situation.draft_step(self, ending: Ending) -> DraftStep {
  // Unless I discard it, the screen's design ends up in the draft, or has no need to.
  claim ending is :discarded(_)
    or result is :write
    or (result is :leave and @is_in_draft)
    or (result is :take_back and @is_in_earlier_draft)
    or (not @has_unsaved_changes and @place is :saved | :never_saved)

  // A draft is only removed beside a saved design, and with unsaved changes only if I was told.
  claim if result is :remove {
    @place is :saved and (not @has_unsaved_changes or ending is :discarded(:deletes_draft))
  }

  match ending {
    :discarded(:deletes_draft) if @place is :saved => :remove
    :discarded(_) => :take_back
    _ if @question() is not none => :write
    _ if @place is :saved => :remove
    :interrupted if @has_unsaved_changes or @place is :missing => :write
    else => if @is_in_earlier_draft { :take_back } else { :leave }
  }
}
