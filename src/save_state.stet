// What the editor knows of the saved design and its chart, from opening them and from each save.
import ./design { Design }

// How far a save got before it failed.
pub type Progress =
  | refused      // The design is read-only, so nothing was touched.
  | unfinished   // The design may be the old one or the new, and the chart is as it was.
  | no_chart     // The same, but the chart is gone.
  | design_only  // The design is saved, and its chart isn't.

pub data SaveFailure { message: LogLine, progress: Progress }

// What the screen's design is compared with, to see whether it has unsaved changes.
type Baseline =
  | design(Design)  // It's the one that was last opened or saved, or the blank one of a new folder.
  | only_draft      // The folder had a draft, and no saved design.
  | unknown         // A save has failed, and may or may not have replaced the design.

pub type SaveState {
  baseline: Baseline,
  // Whether the folder's chart was found not to be the saved design's, and hasn't been written
  // since.
  pub readonly is_chart_stale: Bool,
}

// The arguments are what was found on opening the folder.
pub fn SaveState.new(take saved: Design?, has_draft: Bool, is_chart_stale: Bool) -> SaveState {
  baseline: Baseline = match take saved {
    some(design) => :design(design)
    none => if has_draft { :only_draft } else { :design(Design.new()) }
  }

  SaveState { baseline, is_chart_stale }
}

pub fn SaveState.is_unsaved(self, design: Design) -> Bool {
  match @baseline {
    :design(saved) => saved != design
    :only_draft | :unknown => true
  }
}

pub fn SaveState.note_saved(edit self, design: Design) {
  (@baseline, @is_chart_stale) = (:design(design), false)
}

pub fn SaveState.note_failed_save(edit self, design: Design, progress: Progress) {
  match progress {
    :refused => {}
    :unfinished => @baseline = :unknown
    :no_chart => (@baseline, @is_chart_stale) = (:unknown, true)
    :design_only => (@baseline, @is_chart_stale) = (:design(design), true)
  }
}
