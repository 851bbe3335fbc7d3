// Kills, other runs and edits in the middle of an update or a prune. These tests try every file
// operation, so they run a small command that has no audio to compare.
import sim
import server/scenarios {
  check_all_or_nothing, check_concurrent, read_file, run_command, write_file,
}
import ./leftovers
import ./skip_files { SkipFile }
import ./skip_folder

// `update NAME CONTENTS` or `preview NAME CONTENTS`, where "none" stands for no markers
fn one_file() -> u8 {
  [verb, name, contents] = Env.args() else return 2
  file = SkipFile { name: "{name}", contents: if contents == "none" { none } else { "{contents}" } }
  outcome = if verb == "update" {
    skip_folder.update("tv", file)
  } else {
    skip_folder.preview("tv", file)
  }

  if outcome.action is some(action) { Console.print(action.name) }
  if outcome.problem is none { 0 } else { 3 }
}

// Both "own" and "other" are the program's own, and "mine" is the user's.
fn with_folder(scene: fn()) {
  scenarios.run(one_file, autostart: false, files: [("tv/mine", "old")], () => {
    for name in ["own", "other"] { expect run_command("update {name} old").stdout == "wrote\n" }
    scene()
  })
}

// These show what each file holds, and whether it's the program's own.
fn probes(names: [Str]) -> List<Text> {
  names.flat_map(name => ["old", "new", "none"].map(contents => "preview {name} {contents}"))
}

test "whatever fails, a file is old or new, is still owned, and a rerun finishes" with scenarios {
  set_time_limit(120s)
  (name, contents) = each(("fresh", "new"), ("own", "new"), ("own", "none"), ("mine", "old"))
  with_folder(() => {
    check_all_or_nothing("update {name} {contents}", reads: probes([name]) + ["preview other none"])
  })
}

test "two runs at once act as if one ran after the other" with scenarios {
  set_time_limit(120s)
  first = each("update own new", "update own none", "update fresh new")
  second = each("update own newer", "update other new", "preview own old")
  with_folder(() => check_concurrent(first, second, reads: probes(["own", "other", "fresh"])))
}

// Returns false if the command ended before that file operation.
fn interrupt(command: Str, operation: Int, meanwhile: concurrent fn(Int)) -> Bool {
  (_, ran) = sim.pause_at_file_operation(
    operation,
    1m,
    () => run_command(command),
    process => {
      meanwhile(process)
      true
    },
  )

  ran is not none
}

const operations = 80

test "after a kill, an edit is kept even if it's the version that isn't there" with scenarios {
  operation = each(1..=operations)
  with_folder(() => {
    was_killed = interrupt("update own new", operation, process => sim.kill(process))
    if operation == operations { expect not was_killed }  // So no operation was left out.

    edited = if read_file("tv/own") == "old" { "new" } else { "old" }
    write_file("tv/own", edited)
    expect run_command("update own newer").stdout == "kept\n" and read_file("tv/own") == edited
  })
}

// The system has no way to replace or remove a file only if it's unchanged. So an edit is lost if
// it lands just before that one operation. A new file has no such gap.
test "an edit during a run is kept, up to the instant of the change" with scenarios {
  (name, contents, gaps) = each(("fresh", "new", 0), ("own", "new", 1), ("own", "none", 1))
  with_folder(() => {
    var lost = 0
    for operation in 1..=operations {
      scenarios.remove_file("tv/{name}")
      if name == "own" { expect run_command("update own old").stdout == "wrote\n" }

      command = "update {name} {contents}"
      was_edited = interrupt(command, operation, _ => write_file("tv/{name}", "odd"))
      if was_edited and read_file("tv/{name}") != "odd" { lost += 1 }
      if operation == operations { expect not was_edited }
    }

    expect lost == gaps
  })
}

// This adds `prune EPISODE...` to the commands above.
fn with_prune() -> u8 {
  args = Env.args().map(arg => "{arg}")
  if args.first() != "prune" { return one_file() }

  outcomes = leftovers.prune("tv", :edl, args[1..], ["tv"], false)
  for outcome in outcomes {
    if outcome.action is some(action) { Console.print("{action.name} {outcome.name}") }
  }

  if outcomes.all(outcome => outcome.problem is none) { 0 } else { 3 }
}

const edls: [Str] = ["a.edl", "b.edl", "c.edl"]

// Those three are the program's own, and "mine.edl" is the user's.
fn with_edls(scene: fn()) {
  scenarios.run(with_prune, autostart: false, files: [("tv/mine.edl", "old")], () => {
    for name in edls { expect run_command("update {name} old").stdout == "wrote\n" }
    scene()
  })
}

test "whatever fails, a leftover is gone or still owned, and a rerun finishes" with scenarios {
  set_time_limit(120s)
  with_edls(() => check_all_or_nothing("prune a b", reads: probes(["a.edl", "c.edl", "mine.edl"])))
}

test "a prune and another run at once act as if one ran after the other" with scenarios {
  set_time_limit(120s)
  other = each("update b.edl new", "update a.edl new", "update fresh.edl new", "prune b")
  (first, second) = each(("prune a", other), (other, "prune a"))
  with_edls(() => check_concurrent(first, second, reads: probes(["a.edl", "b.edl", "fresh.edl"])))
}

test "after a killed prune, a rerun removes and forgets every leftover" with scenarios {
  operation = each(1..=operations)
  with_edls(() => {
    was_killed = interrupt("prune a", operation, process => sim.kill(process))
    if operation == operations { expect not was_killed }

    expect run_command("prune a").exit_code == 0
    for name in edls[1..] {
      expect read_file("tv/{name}") is none
      write_file("tv/{name}", "old")
    }

    expect run_command("prune").stdout == "removed a.edl\nkept b.edl\nkept c.edl\nkept mine.edl\n"
  })
}

test "an edit during a prune is kept, up to the instant of the removal" with scenarios {
  with_edls(() => {
    var lost = 0
    for operation in 1..=operations {
      for name in edls[1..] {
        scenarios.remove_file("tv/{name}")
        expect run_command("update {name} old").stdout == "wrote\n"
      }

      was_edited = interrupt("prune a", operation, _ => write_file("tv/c.edl", "odd"))
      if was_edited and read_file("tv/c.edl") != "odd" { lost += 1 }
      if operation == operations { expect not was_edited }
    }

    expect lost == 1
  })
}
