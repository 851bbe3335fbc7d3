import file_details
import system { FakeDisk }

with Fs, Disk, FileInfo, FileControl = disk_with_folder()

// The folder tv has just a video.
pub fn disk_with_folder() -> FakeDisk {
  var disk = FakeDisk.new()
  disk.files["tv/old.mkv"] = []
  disk
}

// Each run follows a dry run, which has to say the same and change nothing.
fn run(contents: Text?, name: Str = "a.edl") -> Outcome {
  file = SkipFile { name, contents }
  changes = Fs.changes_tried
  previewed = preview("tv", file)
  expect Fs.changes_tried == changes

  outcome = update("tv", file)
  expect previewed.action == outcome.action
  expect (previewed.problem is none) == (outcome.problem is none)
  outcome
}

fn done(action: Action?) -> Outcome { Outcome { name: "a.edl", action, problem: none } }

fn on_disk() -> Text? {
  io.read_text("tv/a.edl") catch io.Error { reason: :missing, .. } { none }
}

table Version | text: Str {
  first       | "1"
  second      | "2"
  longer      | "11"
}

type Step = rerun(Version?) | edit_by_hand(Version?) | lose_ledger | other_season(Version?)

test "runs and edits in any order get the actions that the rules give" (steps: List<Step>) {
  var there: Text? = none, last_put: Text? = none
  for step in steps {
    match step {
      :rerun(version) => {
        wanted: Text? = version.map(it => copy it.text)
        expected: Action? = if there is none {
          if wanted is none { none } else { :wrote }
        } else if there == wanted {
          :unchanged
        } else if there == last_put {
          if wanted is none { :removed } else { :updated }
        } else {
          :kept
        }

        expect run(wanted) == done(expected)
        if expected != :kept { (there, last_put) = (wanted, wanted) }
      }
      :edit_by_hand(version) => {
        there = version.map(it => copy it.text)
        if there is some(text) { io.save("tv/a.edl", text) } else { io.remove("tv/a.edl") }
      }
      :lose_ledger => {
        io.remove("tv/.intro-finder.json")
        last_put = none
      }
      :other_season(version) => expect run(version.map(it => copy it.text), "b.edl").problem is none
    }

    expect on_disk() == there
  }
}

test "a file that's unchanged isn't touched, and becomes the program's own" {
  io.save("tv/a.edl", "1")
  before = io.stat("tv/a.edl")
  expect run("1") == done(:unchanged) and io.stat("tv/a.edl") == before

  listing = io.list("tv")  // The ledger isn't saved again either.
  expect run("1") == done(:unchanged) and io.list("tv") == listing
  expect run("2") == done(:updated)
}

test "a link, a folder, a pipe or an empty file is kept" {
  expect run("1") == done(:wrote)
  io.rename("tv/a.edl", "tv/moved")
  match each("link", "broken link", "folder", "pipe", "empty") {
    "link" => file_details.make_symlink("moved", "tv/a.edl")
    "broken link" => file_details.make_symlink("nowhere", "tv/a.edl")
    "folder" => io.make_folders("tv/a.edl")
    "pipe" => file_details.make_pipe("tv/a.edl", 0o666)
    else => io.save("tv/a.edl", "")
  }

  before = io.list("tv")
  expect run(each(some("1"), some("2"), none)) == done(:kept)
  expect io.list("tv") == before
}

test "a file that can't be read, written or removed has no action, and stays the program's own" {
  expect run("1") == done(:wrote)
  (path, mode): (Path, Int) = each(("tv", 0o500), ("tv", 0), ("tv/a.edl", 0))
  file_details.chmod(path, mode)
  outcome = run(each(some("2"), none))
  expect outcome.action is none and outcome.problem is some(problem) and problem.contains("a.edl")

  file_details.chmod(path, 0o700)
  expect on_disk() == "1" and run("2") == done(:updated)
}

test "a name that the disk can't hold only fails if there's something to write" {
  name = each("a".repeat(256), "a\u{0}b")
  expect run(none, name) == Outcome { name, action: none, problem: none }
  expect run("1", name) is Outcome { action: none, problem: some(_), .. }
  expect run("1", "a".repeat(255)).action == :wrote
}

test "a file that can't be remembered is still unchanged" {
  io.save("tv/a.edl", "1")
  file_details.chmod("tv", 0o500)
  expect run("1") is Outcome { action: some(:unchanged), problem: some(_), .. }
}

test "it works on a share or a USB disk that lacks some features" {
  match each("folder syncs", "links and new renames", "modes") {
    "folder syncs" => Fs.can_sync_folders = false
    "links and new renames" => {
      Fs.supports_links = false
      Fs.supports_new_renames = false
    }
    else => Fs.fixed_mode = 0o777
  }

  expect run("1") == done(:wrote) and run("1") == done(:unchanged)
  expect run("2") == done(:updated) and run(none) == done(:removed)
}

test "nothing is written where runs can't take turns, since they could swap drafts" {
  Fs.has_flock = false
  expect run("1") is Outcome { action: none, problem: some(_), .. }
  expect io.list_names("tv") == ["old.mkv"]
}
