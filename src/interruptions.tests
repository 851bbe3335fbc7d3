// Kills, other runs and edits in the middle of an update or a prune. These tests try every file
// operation, so they run a small command that has no audio to compare.
import sim
import server/scenarios {
  check_all_or_nothing, check_concurrent, read_file, run_command, write_file,
}
import ./leftovers
import ./skip_files { SkipFile }
import ./skip_folder { Outcome }

// The commands are `update NAME CONTENTS` and `preview NAME CONTENTS`, where "none" stands for no
// markers, and `prune EPISODE...`.
fn small_tool() -> u8 {
  args = Env.args().map(arg => "{arg}")
  var is_folder_done = true
  outcomes: List<Outcome> = match args {
    ["update", name, contents] => [skip_folder.update("tv", skip_file(name, contents))]
    ["preview", name, contents] => [skip_folder.preview("tv", skip_file(name, contents))]
    ["prune", ..] => {
      pruned = leftovers.prune("tv", :edl, args[1..], ["tv"], false)
      is_folder_done = pruned.folder_problems.is_empty()
      pruned.leftovers
    }
    else => return 2
  }

  for outcome in outcomes {
    if outcome.action is some(action) { Console.print("{action.name} {outcome.name}") }
  }

  if is_folder_done and outcomes.all(outcome => outcome.problem is none) { 0 } else { 3 }
}

fn skip_file(name: Str, contents: Str) -> SkipFile {
  SkipFile { name, contents: if contents == "none" { none } else { "{contents}" } }
}

// Has the program write "old" in a file that's missing.
fn write_own(name: Str) {
  expect run_command("update {name} old").stdout == "wrote {name}\n"
}

const own_files: [Str] = ["a.edl", "b.edl", "c.edl"]

// Those three are the program's own, and "mine.edl" is the user's.
fn with_folder(scene: fn()) {
  scenarios.run(small_tool, autostart: false, files: [("tv/mine.edl", "old")], () => {
    for name in own_files { write_own(name) }
    scene()
  })
}

// These show what each file holds, and whether it's the program's own.
fn probes(names: [Str]) -> List<Text> {
  names.flat_map(name => ["old", "new", "none"].map(contents => "preview {name} {contents}"))
}

// Returns false if the command ended before that file operation.
fn interrupt(command: Str, operation: Int, meanwhile: concurrent fn(Int)) -> Bool {
  (_, ran) = sim.pause_at_file_operation(
    operation,
    1m,
    () => run_command(command),
    process => {
      meanwhile(process)
      true
    },
  )

  ran is not none
}

const operations = 80

test "whatever fails, a file is old or new, is still owned, and a rerun finishes" with scenarios {
  set_time_limit(120s)
  (name, contents) =
    each(("fresh.edl", "new"), ("a.edl", "new"), ("a.edl", "none"), ("mine.edl", "old"))
  with_folder(() => {
    check_all_or_nothing("update {name} {contents}", reads: probes([name]) + ["preview b.edl none"])
  })
}

test "two runs at once act as if one ran after the other" with scenarios {
  set_time_limit(120s)
  first = each("update a.edl new", "update a.edl none", "update fresh.edl new")
  second = each("update a.edl newer", "update b.edl new", "preview a.edl old")
  with_folder(() => check_concurrent(first, second, reads: probes(["a.edl", "b.edl", "fresh.edl"])))
}

test "after a kill, an edit is kept even if it's the version that isn't there" with scenarios {
  operation = each(1..=operations)
  with_folder(() => {
    was_killed = interrupt("update a.edl new", operation, process => sim.kill(process))
    if operation == operations { expect not was_killed }  // So no operation was left out.

    edited = if read_file("tv/a.edl") == "old" { "new" } else { "old" }
    write_file("tv/a.edl", edited)
    expect run_command("update a.edl newer").stdout == "kept a.edl\n"
      and read_file("tv/a.edl") == edited
  })
}

// The system has no way to replace or remove a file only if it's unchanged. So an edit is lost if
// it lands just before that one operation. A new file has no such gap.
test "an edit during a run is kept, up to the instant of the change" with scenarios {
  (name, contents, gaps) = each(("fresh.edl", "new", 0), ("a.edl", "new", 1), ("a.edl", "none", 1))
  with_folder(() => {
    var lost = 0
    for operation in 1..=operations {
      scenarios.remove_file("tv/{name}")
      if name == "a.edl" { write_own(name) }

      command = "update {name} {contents}"
      was_edited = interrupt(command, operation, _ => write_file("tv/{name}", "odd"))
      if was_edited and read_file("tv/{name}") != "odd" { lost += 1 }
      if operation == operations { expect not was_edited }
    }

    expect lost == gaps
  })
}

test "whatever fails, a leftover is gone or still owned, and a rerun finishes" with scenarios {
  set_time_limit(120s)
  reads = probes(["a.edl", "c.edl", "mine.edl"])
  with_folder(() => check_all_or_nothing("prune a b", reads: reads))
}

test "a prune and another run at once act as if one ran after the other" with scenarios {
  set_time_limit(120s)
  other = each("update b.edl new", "update a.edl new", "update fresh.edl new", "prune b")
  (first, second) = each(("prune a", other), (other, "prune a"))
  with_folder(() => check_concurrent(first, second, reads: probes(["a.edl", "b.edl", "fresh.edl"])))
}

test "after a killed prune, a rerun removes and forgets every leftover" with scenarios {
  operation = each(1..=operations)
  with_folder(() => {
    was_killed = interrupt("prune a", operation, process => sim.kill(process))
    if operation == operations { expect not was_killed }

    expect run_command("prune a").exit_code == 0
    for name in own_files[1..] {
      expect read_file("tv/{name}") is none
      write_file("tv/{name}", "old")
    }

    expect run_command("prune").stdout == "removed a.edl\nkept b.edl\nkept c.edl\nkept mine.edl\n"
  })
}

test "an edit during a prune is kept, up to the instant of the removal" with scenarios {
  with_folder(() => {
    var lost = 0
    for operation in 1..=operations {
      for name in own_files[1..] {
        scenarios.remove_file("tv/{name}")
        write_own(name)
      }

      was_edited = interrupt("prune a", operation, _ => write_file("tv/c.edl", "odd"))
      if was_edited and read_file("tv/c.edl") != "odd" { lost += 1 }
      if operation == operations { expect not was_edited }
    }

    expect lost == 1
  })
}
