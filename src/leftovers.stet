// Removes the skip files that belong to no episode, unless they're somebody else's.
import io
import unix { FileInfo }
import ./ledger { Ledger, Stamp }
import ./skip_files { Format }
import ./skip_folder { Action, Outcome, failure, unrecorded }

// Returns each leftover's outcome. A problem with the folder or its ledger has one too, with no
// name.
pub fn prune(path: Path, format: Format, episode_names: [Text], is_dry_run: Bool) -> List<Outcome> {
  try_prune(path, format, episode_names, is_dry_run) catch e {
    [Outcome { name: "", action: none, problem: "--{format.name} wasn't pruned: {e}" }]
  }
}

fn try_prune(path: Path, format: Format, episode_names: [Text], is_dry_run: Bool) -> List<Outcome> {
  folder = if is_dry_run { io.Folder.open_to_read(path) } else { io.Folder.open_to_edit(path) }
  _lock = folder.lock(shared: is_dry_run)  // Another season's run may share the ledger.
  var book = Ledger.read(folder)

  in_use = episode_names.map(name => skip_files.file_name(format, name))
  listed = folder.list_names().filter(name => is_leftover(name, format, in_use))
  remembered = book.names().filter(name => is_leftover(name, format, in_use))

  // A killed run may have removed these, and a file that's put back is the user's.
  var gone = remembered.filter(name => not listed.has(name) and stat_of(folder, name) is none)
  var outcomes = List<Outcome>()
  for name in listed {
    action = choose(folder, name, book) catch e {
      outcomes.push(failure(name, e))
      continue
    }

    if action == :removed {
      (if is_dry_run {
        check_writable(path)
      } else {
        folder.remove(name, durable: false)
      }) catch e {
        outcomes.push(failure(name, e))
        continue
      }

      gone.push(name)
    }

    if action is not none { outcomes.push(Outcome { name, action, problem: none }) }
  }

  if not gone.is_empty() {
    (if is_dry_run { check_writable(path) } else { forget(folder, edit book, gone) }) catch e {
      outcomes.push(unrecorded("", none, e))
    }
  }

  outcomes
}

fn is_leftover(name: Str, format: Format, in_use: [Text]) -> Bool {
  name.ends_with(format.suffix) and not in_use.any(used => name.equals_no_case_ascii(used))
}

// This is none for a name that the disk can't hold, too.
fn stat_of(folder: io.Folder, name: Str) -> io.Stat? {
  folder.stat(name) catch io.Error { reason: :invalid, .. } { none }
}

// A folder is no leftover, so it has no action.
fn choose(folder: io.Folder, name: Str, book: Ledger) -> Action? {
  stat = try folder.stat(name)
  if stat.kind == :folder { return none }

  last_put = book.stamp_of(name) else return :kept
  contents = folder.read(name, last_put.size) catch e {
    return match e.reason {
      :missing | :is_folder => none
      :link | :not_file | :too_large => :kept
      else => fail e
    }
  }

  if last_put == Stamp(name, contents) { :removed } else { :kept }
}

fn check_writable(path: Path) {
  if FileInfo.check_access(path, :write) is :failed(reason) { fail io.error(path, reason) }
}

// The sync comes first, or a power cut could bring back a file that's been forgotten.
fn forget(folder: io.Folder, edit book: Ledger, names: [Text]) {
  folder.sync()
  book.forget(folder, names)
}
