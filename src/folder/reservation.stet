// Keeps this editor from writing over the work of another editor, or of any other program.
import io
import ../draft { Fingerprint }
import ./disk { Failure, read_if_present }

// Keeps other editors out of one folder until it's dropped. It follows that folder, and not its
// name.
type Lock { held: io.Lock, folder: io.Stat }

// What this editor may write. The folder, or a file in it, can be replaced while it's open, so this
// is consulted before each write.
pub type Reservation {
  lock: Lock,
  // What this editor has read or written since its last save. Anything else is somebody's work.
  // They're few and can be large, so comparing them is quicker than hashing.
  own_contents: List<List<u8>> = [],
  // The saved designs that this editor's drafts belong to, as a `Draft` lists them.
  made_from: List<Fingerprint> = [],
}

// A port, because saves are made in the view's task and drafts outside it.
pub shared port Reserved = Reservation {
  covers,
  move_to,
  owns,
  add_own,
  add_origin,
  origins,
  start_from,
}

fn Reservation.covers(self, folder: io.Stat) -> Bool { @lock.folder.is_same_file(folder) }

fn Reservation.move_to(edit self, take lock: Lock) { @lock = lock }

fn Reservation.owns(self, contents: [u8]) -> Bool { @own_contents.any(own => own == contents) }

fn Reservation.add_own(edit self, contents: [u8]) { @own_contents.push_unique(contents) }

fn Reservation.add_origin(edit self, origin: Fingerprint) { @made_from.push_unique(origin) }

fn Reservation.origins(self) -> List<Fingerprint> { @made_from }

// A design has been saved, and is in these files. What came before is no longer this editor's.
fn Reservation.start_from(edit self, origin: Fingerprint, take files: List<List<u8>>) {
  (@own_contents, @made_from) = (files, [origin])
}

// Makes the folder if it's new, and keeps other editors out until the result is dropped, so that
// neither can save over the other's work.
pub fn reserve(folder: Path) -> Reservation { Reservation { lock: lock_folder(folder) } }

fn lock_folder(folder: Path) -> Lock {
  {
    opened = io.Folder.open_or_create(folder)
    Lock { held: opened.lock(0s), folder: opened.stat() else fail opened.error("", :missing) }
  } catch e {
    if e.reason is :busy {
      fail Failure { message: "that design is open in another editor" }
    }

    fail Failure { message: "can't use the folder: {e}" }
  }
}

// Reserves the folder that now has this name, if that's no longer the one that was reserved.
internal fn renew_reservation(folder: Path) {
  if io.stat(folder) is some(found) and Reserved.covers(found) { return }
  Reserved.move_to(lock_folder(folder))
}

internal data OthersWork { file: Path }

OthersWork is Shown {
  fn text(self) -> LogLine {
    "{@file.display()} was changed by something else. Move it away first"
  }
}

// Fails if writing this file could destroy somebody else's work. The answer only lasts an instant,
// so nothing may be written or synced between this and the rename or removal that relies on it.
internal fn check_may_replace(folder: Path, file: Path) {
  renew_reservation(folder)

  // A large file can be replaced while it's being read.
  loop {
    before = io.stat(file)
    if read_if_present(file) is some(contents) and not Reserved.owns(contents) {
      fail OthersWork { file }
    }

    if io.stat(file) == before { return }
  }
}
