import file_details
import system { FakeDisk }

with Fs, Disk, FileInfo, FileControl = FakeDisk.new()

fn owner_of(folder: io.Folder, name: Str) -> Stamp? { Ledger.read(folder).stamp_of(name) }

fn record(folder: io.Folder, edit ledger: Ledger, name: Str, stamp: Stamp?) {
  ledger.note(name, stamp)
  ledger.settle(folder)
}

fn folder_that_owns(name: Str, contents: Str) -> io.Folder {
  folder = io.Folder.open_or_create("tv")
  var ledger = Ledger.read(folder)
  record(folder, edit ledger, name, Stamp(name, contents))
  folder
}

test "each file is remembered until it's forgotten" {
  folder = folder_that_owns("a", "one")
  var ledger = Ledger.read(folder)
  record(folder, edit ledger, "b", Stamp("b", "one"))
  expect owner_of(folder, "a") == Stamp("a", "one")

  record(folder, edit ledger, "a", none)
  expect owner_of(folder, "a") is none and owner_of(folder, "b") == Stamp("b", "one")
}

test "nothing is saved if there's nothing to remember" {
  folder = io.Folder.open_or_create("tv")
  var ledger = Ledger.read(folder)
  record(folder, edit ledger, "a", none)
  expect folder.list_names().is_empty()
}

test "a draft becomes the program's own just when it's renamed, whatever is drafted next" {
  is_renamed = each(false, true)
  folder = folder_that_owns("a", "old")
  var killed = Ledger.read(folder)
  killed.draft(folder, "a", "new")
  if is_renamed { folder.rename(draft_name, "a") }

  expected = Stamp("a", if is_renamed { "new" } else { "old" })
  expect owner_of(folder, "a") == expected

  var next = Ledger.read(folder)
  next.draft(folder, "b", "other")
  expect owner_of(folder, "a") == expected and owner_of(folder, "b") is none
}

test "a damaged ledger owns nothing, and is replaced" {
  folder = folder_that_owns("a", "one")
  path: Path = "tv/{ledger_name}"
  io.save("tv/mine", "mine")
  match each("cut", "unreadable", "folder", "link", "pipe") {
    "cut" => io.save(path, io.read(path)[..20])
    "unreadable" => file_details.chmod(path, 0)
    "folder" => {
      io.remove(path)
      io.make_folders(path)
    }
    "link" => {
      io.remove(path)
      file_details.make_symlink("mine", path)
    }
    else => {
      io.remove(path)
      file_details.make_pipe(path, 0o666)
    }
  }

  expect owner_of(folder, "a") is none
  expect owner_of(folder_that_owns("b", "two"), "b") == Stamp("b", "two")
  expect io.read_text("tv/mine") == "mine"
}
