// Remembers what the program last put in each skip file of a folder. Lock the folder first.
//
// A file and the ledger can't change in one step. So the new contents go in a draft, the ledger
// notes them as `next`, and the draft is renamed into place. Whenever a run is killed, the draft
// says which contents are the program's own: the old ones while it's there, and then the new.
import file_changes
import io
import json { Json }
import sha256

// No skip file can have these names, since they don't end as one does.
const ledger_name = ".intro-finder.json"
pub const draft_name = ".intro-finder.draft"

pub spec fn is_hidden_file(name: Str) -> Bool { name == ledger_name or name == draft_name }

// The digest covers the file's name too, so that damage can't move a stamp to another file.
pub data Stamp { size: Size, digest: [u8; 32] }

pub fn Stamp.new(name: Str, contents: [u8]) -> Stamp {
  Stamp { size: contents.size, digest: sha256.sha256(concat([name, "/", contents])) }
}

data Saved { own: Map<Text, Stamp>, next: Next? }
data Next { name: Text, stamp: Stamp }

Saved is Json { is_saved = true }

pub type Ledger {
  own: Map<Text, Stamp>,
  pub readonly is_saved: Bool,  // The disk has just this, whether or not there's a draft.
}

// One that's lost or damaged owns nothing, so that files are kept.
pub fn Ledger.read(folder: io.Folder) -> Ledger {
  contents = folder.read(ledger_name) catch e {
    if e.reason is not (:missing | :denied | :link | :is_folder | :not_file) { fail e }
    []
  }

  saved = json.decode_saved<Saved>(contents) catch _ { Saved { own: Map(), next: none } }
  var ledger = Ledger { own: saved.own, is_saved: saved.next is none }
  if saved.next is some(next) and not folder.exists(draft_name) {
    ledger.own[next.name] = next.stamp
  }

  ledger
}

pub fn Ledger.stamp_of(self, name: Str) -> Stamp? { @own.get(name) }

pub fn Ledger.names(self) -> List<Text> { @own.keys() }

// With no stamp, the program has nothing at that name. The disk isn't changed until `settle`.
pub fn Ledger.note(edit self, name: Str, stamp: Stamp?) {
  if stamp == @stamp_of(name) { return }

  if stamp is some(it) { @own[name] = it } else { @own.swap_remove(name) }
  @is_saved = false
}

// Saves what's been noted, and clears up after a killed run. A draft may only come or go while the
// saved ledger has no `next`, or it would change its meaning.
pub fn Ledger.settle(edit self, folder: io.Folder) {
  claim never uses files except [files.read, io.Folder.remove, save]

  if not @is_saved {
    save(folder, Saved { own: @own, next: none })
    @is_saved = true
  }

  if folder.exists(draft_name) { folder.remove(draft_name) }
}

// Writes the draft. Renaming that to `name` then makes it the program's own in the same step.
pub fn Ledger.draft(edit self, folder: io.Folder, name: Str, contents: [u8]) {
  claim never uses files except [files.read, io.Folder.remove, io.Folder.stage, save]
  claim before io.Folder.stage(_, _, data, at, _, _, _) { at == draft_name and data == contents }
  claim if succeeds { io.Folder.stage returned _ }

  @settle(folder)
  folder.stage(name, contents, at: draft_name)
  @is_saved = false
  save(folder, Saved { own: @own, next: Next { name, stamp: Stamp(name, contents) } })
}

// This replaces even a damaged ledger that's read-only, or isn't a file.
fn save(folder: io.Folder, saved: Saved) {
  claim never uses files except [
    files.read,
    io.Folder.remove,
    file_changes.save_many,
    file_changes.SaveBatch.stage,
  ]
  claim before file_changes.SaveBatch.stage(_, _, name, _, _) { name == ledger_name }

  if folder.stat(ledger_name) is some(stat) and stat.kind != :file { folder.remove(ledger_name) }

  options = file_changes.SaveOptions { mode: 0o666, overwrite: :any_file }
  file_changes.save_many(batch => {
    batch.stage(folder, ledger_name, options, add => add(json.encode(saved)))
  })
}
