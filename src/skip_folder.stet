// Brings a skip file up to date, unless what's there is somebody else's.
import io
import unix { FileInfo }
import ./ledger { Ledger, Stamp, draft_name }
import ./skip_files { SkipFile }

pub type Action = wrote | unchanged | updated | removed | kept

pub data Outcome {
  name: Text,
  action: Action?,
  problem: Text?,  // Any action was still done, and only the ledger couldn't be saved.
}

// What has a skip file's name. It's `right` if it has the right bytes, whoever made it.
type Found = missing | right | own | other

table choose(found: Found, has_markers: Bool) -> Action? {
  :missing | true  => :wrote
  :missing | false => none
  :right   | _     => :unchanged
  :own     | true  => :updated
  :own     | false => :removed
  :other   | _     => :kept
}

pub fn update(path: Path, file: SkipFile) -> Outcome {
  try_update(path, file) catch e { failure(file.name, e) }
}

// Says what `update` would do.
pub fn preview(path: Path, file: SkipFile) -> Outcome {
  claim never uses files except [files.read, io.Folder.lock]

  try_preview(path, file) catch e { failure(file.name, e) }
}

pub fn failure(name: Str, error: io.Error) -> Outcome {
  Outcome { name, action: none, problem: "\"{name}\" wasn't done: {error}" }
}

pub fn ledger_problem(error: io.Error) -> Text { "can't remember which files are its own: {error}" }

fn unrecorded(name: Str, action: Action?, error: io.Error) -> Outcome {
  Outcome { name, action, problem: ledger_problem(error) }
}

spec fn is_draft_of(file: SkipFile, from: Str, to: Str) -> Bool {
  from == draft_name
    and to == file.name
    and last Ledger.draft(_, _, _, drafted) returned _
    and file.contents is some(right)
    and drafted == right.bytes
}

fn try_update(path: Path, file: SkipFile) -> Outcome {
  claim never uses files except [
    files.read,
    io.Folder.open_to_edit,
    io.Folder.lock,
    io.Folder.sync,
    io.Folder.rename_new,
    io.Folder.rename,
    io.Folder.remove,
    Ledger.draft,
    Ledger.settle,
  ]

  // Only this file is replaced or removed, and only if it was the program's own at the last look.
  claim before look(_, asked, _) { asked == file }
  claim before io.Folder.rename(_, _, _, _, _) { last look returned :own }
  claim before io.Folder.remove(_, name, _) {
    ledger.is_hidden_file(name)
      or (name == file.name and file.contents is none and last look returned :own)
  }

  // It only ever gets a finished draft of the right contents.
  claim before io.Folder.rename(_, from, to, _, _) { is_draft_of(file, from, to) }
  claim before io.Folder.rename_new(_, from, to, _, _) { is_draft_of(file, from, to) }

  folder = io.Folder.open_to_edit(path)
  _lock = folder.lock()  // Another season's run may share the ledger.
  var book = Ledger.read(folder)

  var found = look(folder, file, book.stamp_of(file.name))
  if found is :missing | :own and file.contents is some(contents) {
    book.draft(folder, file.name, contents)

    // That waited for the disk, and the user may have saved an edit meanwhile.
    found = look(folder, file, book.stamp_of(file.name))
  }

  action = choose(found, file.contents is not none)

  // Nothing may wait for the disk between the look and the change, so the sync comes after.
  match action {
    some(:wrote) => folder.rename_new(draft_name, file.name, durable: false)
    some(:updated) => folder.rename(draft_name, file.name, durable: false)
    some(:removed) => folder.remove(file.name, durable: false)
    some(:unchanged) | some(:kept) | none => {}
  }

  folder.sync()  // Even with no change, since a killed run may have left one unsynced.

  book.note(file.name, stamp_after(action, file, book))
  book.settle(folder) catch e { return unrecorded(file.name, action, e) }

  Outcome { name: file.name, action, problem: none }
}

fn try_preview(path: Path, file: SkipFile) -> Outcome {
  folder = io.Folder.open_to_read(path)
  _lock = folder.lock(shared: true)
  var book = Ledger.read(folder)

  action = choose(look(folder, file, book.stamp_of(file.name)), file.contents is not none)
  book.note(file.name, stamp_after(action, file, book))
  if action is some(:wrote | :updated | :removed) {
    check_writable(path)
  } else if not book.is_saved {
    check_writable(path) catch e { return unrecorded(file.name, action, e) }
  }

  Outcome { name: file.name, action, problem: none }
}

// A dry run does this in place of a change to the folder, so that it fails if the change would.
pub fn check_writable(path: Path) {
  if FileInfo.check_access(path, :write) is :failed(reason) { fail io.error(path, reason) }
}

// A kept file keeps its stamp, so it's the program's own again if the edit is undone.
fn stamp_after(action: Action?, file: SkipFile, book: Ledger) -> Stamp? {
  if action == :kept { return book.stamp_of(file.name) }
  file.contents.map(contents => Stamp(file.name, contents))
}

fn look(folder: io.Folder, file: SkipFile, last_put: Stamp?) -> Found {
  claim if succeeds and result == :own {
    any io.Folder.read(_, name, _) returned bytes {
      name == file.name and last_put == Stamp(name, bytes)
    }
  }

  // Anything longer is somebody else's, and may be as big as a video.
  max_bytes = max(file.contents?.size else 0, last_put?.size else 0)
  contents = folder.read(file.name, max_bytes) catch e {
    return match e.reason {
      :missing => :missing
      :invalid if file.contents is none => :missing  // The disk can't hold such a name.
      :link | :is_folder | :not_file | :too_large => :other
      else => fail e
    }
  }

  if file.contents is some(right) and contents == right.bytes { return :right }
  if last_put == Stamp(file.name, contents) { :own } else { :other }
}
