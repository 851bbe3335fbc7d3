// Carries out --edl, --chapters and --prune, and names each problem on standard error.
import cli
import system
import ./leftovers { Pruned }
import ./options { Options }
import ./season { Episode }
import ./skip_files { SkipFile }
import ./skip_folder { Outcome }

// Returns each episode's outcomes, or none if no skip files were asked for.
pub fn update_skip_files(
  options: Options,
  names: [Text],
  episodes: [Episode],
) -> List<List<Outcome>>? {
  require names.size == episodes.size

  // Each file is made from one episode's name and its own markers, for its format's folder.
  claim before update_skip_file(folder, file, is_dry_run) {
    is_dry_run == options.dry_run and any target in options.targets() {
      identical(folder, target.folder) and any index in 0..episodes.size {
        file == SkipFile(target.format, names[index], episodes[index].skips)
      }
    }
  }

  targets = options.targets()
  if targets.is_empty() { return none }

  List.filled_by(episodes.size, index => targets.map(target => {
    file = SkipFile(target.format, names[index], episodes[index].skips)
    update_skip_file(target.folder, file, options.dry_run)
  }))
}

fn update_skip_file(folder: cli.File, file: SkipFile, is_dry_run: Bool) -> Outcome {
  claim before skip_folder.update(path, given) {
    not is_dry_run and path == folder.path() and given == file
  }

  outcome = if is_dry_run {
    skip_folder.preview(folder.path(), file)
  } else {
    skip_folder.update(folder.path(), file)
  }

  if outcome.problem is some(problem) { log_problem(problem) }
  outcome
}

// Returns the leftovers' outcomes in the order that they're reported, or none without --prune.
pub fn prune_folders(options: Options, names: [Text]) -> Pruned? {
  claim (result is none) == not options.prune

  // Each folder is pruned of just its own format, and for all of the episodes.
  claim before leftovers.prune(path, format, spared, _, is_dry_run) {
    options.prune
      and spared == names
      and is_dry_run == options.dry_run
      and (if format == :edl { options.edl } else { options.chapters }) is some(folder)
      and path == folder.path()
  }

  if not options.prune { return none }

  folders = options.targets().map(target => target.folder.path())
  var pruned = Pruned { leftovers: [], folder_problems: [] }
  for target in options.targets() {
    own = leftovers.prune(target.folder.path(), target.format, names, folders, options.dry_run)
    pruned.leftovers.append(take own.leftovers)
    pruned.folder_problems.append(take own.folder_problems)
  }

  pruned.leftovers.sort_by(outcome => system.raw_name_bytes(outcome.name))
  for problem in pruned.problems() { log_problem(problem) }

  pruned
}

pub fn had_problem(outcomes: List<List<Outcome>>?, pruned: Pruned?) -> Bool {
  (outcomes else []).any(own => own.any(outcome => outcome.problem is not none))
    or (pruned is some(it) and not it.problems().is_empty())
}

fn log_problem(problem: Str) { Log.line("intro-finder: {system.unquoted_line(problem)}") }
