// What quitting has to know about the folder, and can't find out by looking in it.

pub type Memory {
  // Whether this editor has opened or saved a design, and not just a draft.
  had_design: Bool = false,
  // The draft that this editor opened, until a save takes its place.
  opened_draft: List<u8>? = none,
  // The drafts of the saves that have failed since then.
  failed_saves: Set<List<u8>> = Set(),
}

// A port, because saves are made in the view's task and the draft is settled outside it.
pub shared port Remembered = Memory {
  note_opened,
  note_saved,
  note_failed_save,
  has_had_design,
  has_opened_draft,
  before_failed_saves,
}

pub fn Memory.new() -> Memory { Memory {} }

fn Memory.note_opened(edit self, has_design: Bool, take opened_draft: List<u8>?) {
  (@had_design, @opened_draft) = (has_design, opened_draft)
}

fn Memory.note_saved(edit self) { self = Memory { had_design: true } }

fn Memory.note_failed_save(edit self, draft: [u8]) { @failed_saves.add(draft) }

fn Memory.has_had_design(self) -> Bool { @had_design }

fn Memory.has_opened_draft(self) -> Bool { @opened_draft is not none }

// What the draft that has these contents would be if no save had failed.
fn Memory.before_failed_saves(self, draft: [u8]) -> List<u8>? {
  if @failed_saves.has(draft) { @opened_draft } else { draft }
}
