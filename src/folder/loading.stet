// Reads the design and the draft when the editor opens.
import json
import ../design { Design }
import ../draft { Draft, fingerprint }
import ./disk { Failure, design_file, draft_file, read_if_present }
import ./memory { Remembered }
import ./reservation { Reserved }

// `saved` is none if nothing has been saved there yet.
pub data Contents { saved: Design?, draft: Design? }

// Fails if there's a draft of another design, since only the user knows which of the two to keep.
pub fn load(folder: Path) -> Contents {
  saved = read_design(design_file(folder))?.decoded.design.value
  opened = read_design(draft_file(folder))
  unsaved = opened?.decoded
  if saved is some(design) {
    if unsaved is some(changes) and not changes.belongs_to(design) {
      fail Failure {
        message: "the changes in {draft_file(folder).display()} weren't made from the design in {design_file(folder).display()}. Move one of them away",
      }
    }

    Reserved.add_origin(fingerprint(design))
  }

  Remembered.note_opened(saved is not none, opened?.bytes)
  Contents { saved, draft: unsaved?.design.value }
}

data DesignFile { decoded: Draft, bytes: List<u8> }

// Both files are read as drafts, so that a draft can be renamed to design.json.
fn read_design(file: Path) -> DesignFile? {
  found = read_if_present(file) catch e { fail Failure { message: "can't read the design: {e}" } }
  bytes = try found
  Reserved.add_own(bytes)
  decoded = json.decode_saved<Draft>(bytes) catch e {
    fail Failure { message: "{file.display()} isn't a valid design: {e}" }
  }

  DesignFile { decoded, bytes }
}
