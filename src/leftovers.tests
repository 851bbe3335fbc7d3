import file_details
import system
import ./skip_files { SkipFile }
import ./skip_folder { disk_with_folder }

with Fs, Disk, FileInfo, FileControl = disk_with_folder()

fn put(name: Str, contents: Str = "1") {
  expect skip_folder.update("tv", SkipFile { name, contents: "{contents}" }).problem is none
}

fn line(outcome: Outcome) -> Text {
  verb = if outcome.action is some(action) { action.name } else { "failed" }
  expect (outcome.action is none) == (outcome.problem is not none)
  "{verb} {outcome.name}"
}

fn lines_of(pruned: Pruned) -> List<Text> {
  pruned.leftovers.map(it => line(it)) + pruned.folder_problems.map(_ => "folder failed")
}

// Each run follows a dry run, which has to say the same and change nothing.
fn run(episode_names: [Text], format: Format = :edl) -> List<Text> {
  changes = Fs.changes_tried
  previewed = lines_of(prune("tv", format, episode_names, ["tv"], true))
  expect Fs.changes_tried == changes

  lines = lines_of(prune("tv", format, episode_names, ["tv"], false))
  expect previewed == lines
  lines
}

test "only a file with the format's exact ending, and no episode's name, is a leftover" {
  spared = ["A.edl", "a.edl", "old.EDL", "old.edl.bak", "old.srt", "oldedl", "old.chapters.txt"]
  for name in spared { put(name) }
  for name in ["old.edl", "a.1.edl", ".edl", "É.edl"] { put(name) }
  io.make_folders("tv/empty.edl")
  io.make_folders("tv/sub")
  put("sub/old.edl")

  expect run(["tv/a.mkv", "é.mkv"])
    == ["removed .edl", "removed a.1.edl", "removed old.edl", "removed É.edl"]
  expect io.list_names("tv")
    == (
      spared.map(name => copy name) + [".intro-finder.json", "empty.edl", "old.mkv", "sub"]
    ).sorted()
  expect io.exists("tv/sub/old.edl")
  expect run(["a.mkv"], :chapters) == ["removed old.chapters.txt"]
}

test "a leftover that isn't the program's own is kept" {
  put("old.edl")
  io.rename("tv/old.edl", "tv/moved")
  match each("edited", "longer", "empty", "link", "broken link", "pipe", "forgotten") {
    "edited" => io.save("tv/old.edl", "2")
    "longer" => io.save("tv/old.edl", "11")
    "empty" => io.save("tv/old.edl", "")
    "link" => file_details.make_symlink("moved", "tv/old.edl")
    "broken link" => file_details.make_symlink("nowhere", "tv/old.edl")
    "pipe" => file_details.make_pipe("tv/old.edl", 0o666)
    else => {
      io.save("tv/old.edl", "1")
      io.save("tv/.intro-finder.json", "damaged")
      file_details.chmod("tv/old.edl", each(0o600, 0))
    }
  }

  before = io.list("tv")
  expect run(["new"]) == ["kept old.edl"] and io.list("tv") == before
}

table Name | episode: Str | file: Str {
  old      | "a.mkv"      | "a.edl"
  upper    | "A.mkv"      | "A.edl"
  new      | "b.mkv"      | "b.edl"
}

type Step = write(Name) | make_by_hand(Name, Bool) | delete(Name) | lose_ledger | prune_for(Name)

test "writes, edits and prunes in any order remove just the program's own" (steps: List<Step>) {
  var there = Map<Text, Text>(), remembered = Set<Text>()
  for step in steps {
    match step {
      :write(name) => {
        put(name.file)
        if there.get_or_insert(name.file, "1") == "1" { remembered.add(name.file) }
      }
      :make_by_hand(name, is_same) => {
        there[name.file] = if is_same { "1" } else { "2" }
        io.save("tv/{name.file}", there[name.file])
      }
      :delete(name) => {
        io.remove("tv/{name.file}")
        there.swap_remove(name.file)
      }
      :lose_ledger => {
        io.remove("tv/.intro-finder.json")
        remembered = Set()
      }
      :prune_for(name) => {
        var expected = List<Text>()
        others: List<Text> = if name == :new { ["A.edl", "a.edl"] } else { ["b.edl"] }
        for file in others {
          if there.get(file) == "1" and remembered.has(file) {
            there.swap_remove(file)
            expected.push("removed {file}")
          }

          if there.has(file) { expected.push("kept {file}") } else { remembered.swap_remove(file) }
        }

        expect run([name.episode]) == expected
      }
    }

    for name in Name.all {
      expect io.exists("tv/{name.file}") == there.has(name.file)
      if there.get(name.file) is some(text) { expect io.read_text("tv/{name.file}") == text }
    }
  }
}

test "a leftover that can't be read or removed has no action, and stays the program's own" {
  for name in ["a.edl", "b.edl"] { put(name) }
  io.save("tv/c.edl", "mine")

  file_details.chmod("tv", 0o500)
  expect run([]) == ["failed a.edl", "failed b.edl", "kept c.edl"]

  file_details.chmod("tv", 0o700)
  file_details.chmod("tv/a.edl", 0)
  expect run([]) == ["failed a.edl", "removed b.edl", "kept c.edl"]

  file_details.chmod("tv/a.edl", 0o400)
  expect run([]) == ["removed a.edl", "kept c.edl"]
}

test "a folder that can't be listed or locked is named, and nothing is removed" {
  put("old.edl")
  if each(true, false) { file_details.chmod("tv", 0o300) } else { Fs.has_flock = false }

  expect prune("tv", :edl, [], ["tv"], each(true, false))
      is Pruned { leftovers: [], folder_problems: [problem] }
    and problem.starts_with(`--edl wasn't pruned: "tv"`)
  expect io.exists("tv/old.edl")
}

test "a removal is still reported if the ledger can't be saved, and a rerun saves it" {
  for name in ["old.edl", "new.edl"] { put(name) }
  Fs.max_file_size = 1
  expect lines_of(prune("tv", :edl, ["new"], ["tv"], false)) == ["removed old.edl", "folder failed"]

  Fs.max_file_size = 1 << 30
  expect run(["new"]).is_empty()
  io.save("tv/old.edl", "1")
  expect run(["new"]) == ["kept old.edl"]
}

test "an episode's file is spared under any spelling that the disk takes for its name" {
  Fs.ignores_case = true
  (before, after) = each(("Show", "sHOW"), ("été", "Été"), ("\u{e9}", "e\u{301}"))
  for name in [before, after, "old"] { put("{name}.edl") }

  expect run(["{after}.mkv"]) == ["removed old.edl"]
  expect skip_folder.update("tv", SkipFile { name: "{after}.edl", contents: "2" }).action
    == :updated
}

test "a file that an episode's link leads to is kept, but a second name for its own isn't" {
  for name in ["a.edl", "b.edl"] { put(name) }
  file_details.make_symlink("a.edl", "tv/between")
  file_details.make_symlink(each<Path>("a.edl", "../tv/a.edl", "between"), "tv/soft.edl")
  file_details.make_hard_link("tv/b.edl", "tv/hard.edl")
  file_details.make_symlink("loop.edl", "tv/loop.edl")
  file_details.make_symlink("nowhere", "tv/broken.edl")

  expect run(["soft", "hard", "loop", "broken", "x".repeat(256)]) == ["kept a.edl", "removed b.edl"]
  expect io.read_text("tv/soft.edl") == "1" and io.read_text("tv/hard.edl") == "1"
}

test "a file is kept behind two links, when one is in another folder" {
  put("b1.edl")
  io.make_folders("tv/sub")
  file_details.make_symlink("../b1.edl", "tv/sub/mid.edl")
  file_details.make_symlink("sub/mid.edl", "tv/new.edl")

  expect run(["new.raw"]) == ["kept b1.edl"] and io.read_text("tv/new.edl") == "1"
}

// Where a link may be, and the way from there back to the top. `alias` is a link to tv/sub/deep.
table Stop | folder: Str | up: Str {
  beside   | "tv"        | ".."
  below    | "tv/sub"    | "../.."
  outside  | "other"     | ".."
  aliased  | "alias"     | "../../.."
}

test "an episode's skip file leads to the same bytes after pruning, by any chain of links" (
  stops: List<(Stop, Bool)>,
  is_other_format: Bool,
) {
  for name in ["a.edl", "b.edl"] { put(name, name) }
  io.make_folders("tv/sub/deep")
  io.make_folders("other")
  file_details.make_symlink("tv/sub/deep", "alias")

  // The chain is made from its end. A link may have the same name as one in another folder.
  var target = "tv/a.edl"
  for i, (stop, is_named_alike) in stops.first_items(12) {
    at = "{stop.folder}/{if is_named_alike { 0 } else { i }}"
    if file_details.metadata(system.any_path(at), false) is not none { continue }
    file_details.make_symlink(system.any_path("{stop.up}/{target}"), system.any_path(at))
    target = at
  }

  skip_file: Path = if is_other_format { "tv/new.chapters.txt" } else { "tv/new.edl" }
  file_details.make_symlink(system.any_path("../{target}"), skip_file)

  expect run(["new.mkv"]) == ["kept a.edl", "removed b.edl"] and io.read_text(skip_file) == "a.edl"
}

test "nothing is pruned if a link can't be followed to its end" {
  put("old.edl")
  io.make_folders("private")
  file_details.make_symlink("../tv/old.edl", "private/mid.edl")
  file_details.make_symlink("../private/mid.edl", "tv/new.edl")
  file_details.chmod("private", 0)

  expect run(["new"]) == ["folder failed"] and io.exists("tv/old.edl")
}

test "a link may spell its file's name in any way that the disk takes for it" {
  Fs.ignores_case = true
  put("\u{e9}.edl")
  file_details.make_symlink(each<Path>("É.edl", "e\u{301}.edl"), "tv/new.edl")
  expect run(["new"]) == ["kept \u{e9}.edl"]
}

test "a leftover is the program's own under another spelling, only if the disk ignores case" {
  ignores_case = each(true, false)
  Fs.ignores_case = ignores_case
  put("old.edl")
  io.remove("tv/old.edl")
  io.save("tv/Old.edl", "1")
  expect run([]) == [if ignores_case { "removed Old.edl" } else { "kept Old.edl" }]

  io.save("tv/old.edl", "1")  // Either way, that spelling has been forgotten.
  expect run([]).last() == "kept old.edl"
}

test "going back by hand to what an earlier spelling held is an edit" {
  Fs.ignores_case = true
  for name in ["Old.edl", "old.edl"] { put(name) }
  put("old.edl", "2")
  io.save("tv/old.edl", "1")
  expect run([]).map(text => text.lower_ascii()) == ["kept old.edl"]
}
