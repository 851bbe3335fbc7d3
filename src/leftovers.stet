// Removes the skip files that belong to no episode, unless they're somebody else's.
import io
import ./in_use { InUse }
import ./ledger { Ledger, Stamp }
import ./links { or_missing }
import ./skip_files { Format }
import ./skip_folder { Action, Outcome, check_writable, failure, ledger_problem }

pub data Pruned {
  leftovers: List<Outcome>,
  folder_problems: List<Text>,  // A folder couldn't be pruned at all, or its ledger saved.
}

pub fn Pruned.problems(self) -> List<Text> {
  @folder_problems + @leftovers.filter_map(outcome => copy outcome.problem)
}

// `skip_folders` has every folder of the episodes' skip files, including this one.
pub fn prune(
  path: Path,
  format: Format,
  episode_names: [Text],
  skip_folders: [Path],
  is_dry_run: Bool,
) -> Pruned {
  claim never uses files except [try_prune]
  claim before try_prune(at, asked, names, folders, is_dry) {
    at == path
      and asked == format
      and names == episode_names
      and folders == skip_folders
      and is_dry == is_dry_run
  }

  try_prune(path, format, episode_names, skip_folders, is_dry_run) catch e {
    Pruned { leftovers: [], folder_problems: ["--{format.name} wasn't pruned: {e}"] }
  }
}

fn try_prune(
  path: Path,
  format: Format,
  episode_names: [Text],
  skip_folders: [Path],
  is_dry_run: Bool,
) -> Pruned {
  claim never uses files except [
    files.read,
    io.Folder.open_to_edit,
    io.Folder.lock,
    io.Folder.sync,
    io.Folder.remove,
    Ledger.settle,
  ]
  claim before io.Folder.open_to_edit(at) { at == path }
  claim if is_dry_run { io.Folder.remove never called and Ledger.settle never called }

  // What's removed has this format's ending, is no episode's, and was the program's own at the last
  // look. So it's never a video, a subtitle file or a skip file of the other format.
  claim before io.Folder.remove(_, name, _) {
    ledger.is_hidden_file(name)
      or (name.ends_with(if format == :edl { ".edl" } else { ".chapters.txt" })
        and (every episode in episode_names {
          not name.equals_no_case_ascii(skip_files.file_name(format, episode))
        })
        and last choose(_, name, _, _) returned some(:removed))
  }

  folder = if is_dry_run { io.Folder.open_to_read(path) } else { io.Folder.open_to_edit(path) }
  _lock = folder.lock(shared: is_dry_run)  // Another season's run may share the ledger.
  var book = Ledger.read(folder)

  own_names = episode_names.map(name => skip_files.file_name(format, name))
  job = Job { path, folder, format, own_names, listed: Set.of(folder.list_names()), is_dry_run }
  in_use = InUse(folder, job.unlisted_own_names(), episode_names, skip_folders)

  var unlisted = job.sort_out_unlisted(book)
  leftovers = job.remove_leftovers(book, in_use, edit unlisted)
  job.forget(edit book, unlisted.gone) catch e {
    return Pruned { leftovers, folder_problems: [ledger_problem(e)] }
  }

  Pruned { leftovers, folder_problems: [] }
}

// A folder that's locked for pruning
type Job {
  path: Path,
  folder: read io.Folder,
  format: Format,
  own_names: List<Text>,  // The episodes' skip file names
  listed: Set<Text>,
  is_dry_run: Bool,
}

fn Job.is_leftover(self, name: Str) -> Bool {
  name.ends_with(@format.suffix) and not @own_names.any(own => name.equals_no_case_ascii(own))
}

fn Job.unlisted_own_names(self) -> List<Text> { @own_names.filter(name => not @listed.has(name)) }

// The leftovers that the ledger remembers, and the folder doesn't list
type Unlisted {
  respelled: List<Text>,  // These are there under another spelling.
  gone: List<Text>,
}

// A killed run may have removed one. It's forgotten too, since a file that's put back is the
// user's.
fn Job.sort_out_unlisted(self, book: Ledger) -> Unlisted {
  var unlisted = Unlisted { respelled: [], gone: [] }
  for name in book.names() {
    if @listed.has(name) or not @is_leftover(name) { continue }

    is_there = or_missing(() => @folder.stat(name)) is not none
    if is_there { unlisted.respelled.push(name) } else { unlisted.gone.push(name) }
  }

  unlisted
}

// Returns each leftover's outcome, and adds the spellings of those it removes to what's gone.
fn Job.remove_leftovers(
  self,
  book: Ledger,
  in_use: InUse,
  edit unlisted: Unlisted,
) -> List<Outcome> {
  var outcomes = List<Outcome>()
  for name in @listed {
    if not @is_leftover(name) { continue }

    spellings = [name] + unlisted.respelled.filter(other => other.equals_no_case_ascii(name))
    action = @remove_if_own(name, stamps_of(book, spellings), in_use) catch e {
      outcomes.push(failure(name, e))
      continue
    }

    if action == :removed { unlisted.gone.append(spellings) }
    if action is not none { outcomes.push(Outcome { name, action, problem: none }) }
  }

  outcomes
}

fn Job.remove_if_own(self, name: Str, last_puts: [LastPut], in_use: InUse) -> Action? {
  action = choose(@folder, name, last_puts, in_use)
  if action == :removed {
    if @is_dry_run { check_writable(@path) } else { @folder.remove(name, durable: false) }
  }

  action
}

fn Job.forget(self, edit book: Ledger, names: [Text]) {
  if names.is_empty() { return }
  if @is_dry_run { return check_writable(@path) }

  // The sync comes first, or a power cut could bring back a file that's been forgotten.
  @folder.sync()
  for name in names { book.note(name, none) }
  book.settle(@folder)
}

data LastPut { name: Text, stamp: Stamp }

fn stamps_of(book: Ledger, names: [Text]) -> List<LastPut> {
  names.filter_map(name => LastPut { name, stamp: try book.stamp_of(name) })
}

// A folder is no leftover, and nor is an episode's file under another spelling.
fn choose(folder: io.Folder, name: Str, last_puts: [LastPut], in_use: InUse) -> Action? {
  claim if succeeds and result == :removed {
    last_puts.size > 0 and any io.Folder.read(_, asked, _) returned bytes {
      asked == name and every put in last_puts { put.stamp == Stamp(put.name, bytes) }
    }
  }

  stat = try folder.stat(name)
  if stat.kind == :folder { return none }

  match in_use.use_of(name, stat) {
    some(:respelled) => return none
    some(:linked) => return :kept
    none => {}
  }

  first = last_puts.first() else return :kept
  contents = folder.read(name, first.stamp.size) catch e {
    return match e.reason {
      :missing | :is_folder => none
      :link | :not_file | :too_large => :kept
      else => fail e
    }
  }

  // The ledger doesn't say which spelling was written last, so the file has to match them all.
  if last_puts.all(put => put.stamp == Stamp(put.name, contents)) { :removed } else { :kept }
}
