// Changes that weren't saved, and the saved design that they belong to.
import codec
import format { Flat }
import json { Json }
import sha256
import ./design { Design }

// Stands for a design, however its file is laid out. Drafts store these, so if `Design.to_json`
// ever writes the same design differently, the drafts from before that will be refused.
pub type Fingerprint = Text

pub fn fingerprint(design: Design) -> Fingerprint {
  codec.hex(sha256.sha256(design.to_json().bytes))
}

// The file is a design's with one more member.
pub data Draft {
  // The design that its editor had last opened or saved, if any, and those of later saves that may
  // have taken place. This is none in a draft from before that was recorded.
  made_from: List<Fingerprint>?,
  design: Flat<Design>,
}

pub Draft is Json {
  is_saved = true
  null_is_none = false
}

pub fn to_json(design: Design, made_from: List<Fingerprint>) -> Text {
  "{json.encode(Draft { made_from, design: Flat(design) })}\n"
}

// Whether the draft may be opened in place of this saved design, which a save would then replace.
pub fn Draft.belongs_to(self, saved: Design) -> Bool {
  made_from = @made_from else return true
  @design.value == saved or made_from.has(fingerprint(saved))
}
