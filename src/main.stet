// intro-finder --rate HZ --channels N EPISODE...
import cli
import cores
import io
import system
import ./audio
import ./fingerprint { Fingerprint, tick_ms }
import ./json_report
import ./leftovers { Pruned }
import ./rules { MinEpisodes, Rules }
import ./names as name_list
import ./recording
import ./report
import ./season { Episode }
import ./skip_files { SkipFile }
import ./skip_folder { Outcome }

// Finds the intros and credits that recur in a season, and prints skip markers for them. Give it
// each episode in order, as raw signed 16-bit little-endian audio.
data Options {
  episodes: Files,
  rate: audio.Rate,               // samples a second
  channels: audio.Channels,       // 1 for mono, 2 for stereo
  min_episodes: MinEpisodes = 3,  // only mark sound that's in this many episodes
  min_seconds: Seconds = 10,      // only write markers that are this long
  json: Bool,                     // print JSON instead of text
  names: cli.File?,               // name the episodes from this list, one to a line
  edl: cli.File?,                 // write each episode's NAME.edl in this folder
  chapters: cli.File?,            // write each episode's NAME.chapters.txt in this folder
  prune: Bool,                    // then remove other episodes' skip files there
  dry_run: Bool,                  // print what the run would, and change nothing
} where not prune or edl is not none or chapters is not none, "--prune needs --edl or --chapters"

Options is cli.Cli {
  episodes as "EPISODE"
  rate as "--rate HZ"
  names as "--names FILE"
  edl as "--edl FOLDER"
  chapters as "--chapters FOLDER"
}

type Files = List<cli.File> where it.size > 0
type Seconds = Int where 1 <= it <= 86_400

data Target { format: skip_files.Format, folder: cli.File }

// The formats that were asked for, in the order that they're reported
fn Options.targets(self) -> List<Target> {
  var targets = List<Target>()
  if @edl is some(folder) { targets.push(Target { format: :edl, folder }) }
  if @chapters is some(folder) { targets.push(Target { format: :chapters, folder }) }
  targets
}

fn Options.rules(self) -> Rules {
  claim result.min_episodes == @min_episodes
  claim 64 * (result.min_ticks - 1) < 1000 * @min_seconds <= 64 * result.min_ticks

  Rules { min_episodes: @min_episodes, min_ticks: (@min_seconds * 1000).ceil_div(tick_ms) }
}

// A reason to stop before anything is printed or changed
type BadInput { message: Text }

fn read_episode(file: cli.File, format: audio.Format) -> List<Fingerprint> {
  claim if succeeds {
    any recording.read(path, given) returned got {
      path == file.path() and given == format and got == result
    }
  }

  recording.read(file.path(), format) catch e {
    fail match e {
      recording.Problem(problem) => BadInput { message: "\"{file.text()}\": {problem.message}" }
      io.Error(error) => BadInput { message: "{error}" }
    }
  }
}

// This is none for a missing file too, which is reported when it's read.
fn pipe_of(file: cli.File) -> io.Stat? {
  stat = try (io.stat(file.path()) catch e { fail BadInput { message: "{e}" } })
  if stat.kind == :pipe { stat } else { none }
}

// Two readers of one pipe would each get only some of its audio, which would misplace its markers.
fn refuse_repeated_pipes(files: [cli.File]) {
  pipes = files.map(file => pipe_of(file))
  for index, found in pipes {
    pipe = found else continue
    if pipes[..index].find_where(it => it is some(other) and other.is_same_file(pipe))
        is some(first) {
      fail BadInput {
        message: "\"{files[index].text()}\": it's the same pipe as episode {first + 1}",
      }
    }
  }
}

fn read_episodes(files: [cli.File], format: audio.Format) -> List<List<Fingerprint>> {
  claim never uses files except [files.read]

  // The fingerprints are in the order of their files.
  claim if succeeds {
    result.size == files.size and every i, moments in result {
      any read_episode(file, given) returned got {
        identical(file, files[i]) and given == format and got == moments
      }
    }
  }

  refuse_repeated_pipes(files)
  cores.map(files, file => read_episode(file, format))
}

fn read_names(list: cli.File, episodes: [cli.File]) -> List<Text> {
  claim never uses files except [files.read]
  claim if succeeds {
    result.size == episodes.size and any io.read(path, _) returned contents {
      path == list.path() and result == name_list.parse(contents)
    }
  }

  if pipe_of(list) is some(pipe)
      and episodes.any(file => pipe_of(file) is some(other) and other.is_same_file(pipe)) {
    fail BadInput { message: "\"{list.text()}\": it's the same pipe as an episode" }
  }

  names = name_list.parse(io.read(list.path()) catch e { fail BadInput { message: "{e}" } })
  if names.size != episodes.size {
    counts =
      "{names.size.with_noun("name", "names")} for {episodes.size.with_noun("episode", "episodes")}"
    fail BadInput { message: "\"{list.text()}\": it has {counts}" }
  }

  if names.first_where(name => name.ends_with("/")) is some(name) {
    fail BadInput { message: "\"{list.text()}\": \"{name}\" ends in a slash" }
  }

  names
}

fn episode_names(options: Options) -> List<Text> {
  claim if succeeds {
    if options.names is some(given) {
      any read_names(list, _) returned got { identical(list, given) and got == result }
    } else {
      result == options.episodes.map(file => file.text())
    }
  }

  list = options.names else return options.episodes.map(file => file.text())
  read_names(list, options.episodes) catch e { fail BadInput { message: "--names: {e.message}" } }
}

fn check_folder(target: Target) {
  option = "--{target.format.name}"
  path = target.folder.path()
  found = io.stat(path) catch e { fail BadInput { message: "{option}: {e}" } }
  stat = found else fail BadInput { message: "{option}: {io.error(path, :missing)}" }
  if stat.kind != :folder {
    fail BadInput { message: "{option}: {io.error(path, :not_folder)}" }
  }
}

// This comes before any audio is read, which may take minutes through a pipe.
fn check_targets(options: Options, names: [Text]) {
  targets = options.targets()
  if targets.is_empty() { return }

  for target in targets { check_folder(target) }

  if options.names is none {
    for file in options.episodes {
      if pipe_of(file) is not none {
        fail BadInput { message: "\"{file.text()}\": it's a pipe, so skip files need --names" }
      }
    }
  }

  if skip_files.find_clash(names) is some((first, second)) {
    fail BadInput {
      message: "\"{names[first]}\" and \"{names[second]}\" would have the same skip files",
    }
  }
}

fn refuse(input: BadInput) -> u8 {
  io.report(2, "intro-finder: {system.unquoted_line(input.message)}")
}

fn main() -> u8 {
  claim never uses Stdout except [cli.read, cli.report, print_markers]
  claim print_markers.calls.size <= 1

  // Nothing is changed but skip files and their ledger, and only once all the input is accepted.
  claim never uses files except [
    files.read,
    skip_folder.update,
    skip_folder.preview,
    leftovers.prune,
  ]
  claim never uses skip_folder.update except [update_skip_file]
  claim never uses update_skip_file except [update_skip_files]
  claim never uses update_skip_files except [print_markers]
  claim never uses leftovers.prune except [prune_folders]
  claim never uses prune_folders except [print_markers]
  claim before print_markers(given, called_as, _) {
    any check_targets(checked, listed) returned _ {
      identical(checked, given) and listed == called_as
    }
  }

  // The markers are made by the user's options, from the user's files.
  claim before print_markers(given, called_as, moments) {
    (any cli.read<Options>(_, _, _, _, _) returned read { identical(given, read) })
      and (any episode_names(asked) returned got { identical(asked, given) and got == called_as })
      and any read_episodes(files, read_as) returned got {
        identical(files, given.episodes)
          and read_as.rate == given.rate
          and read_as.channels == given.channels
          and got == moments
      }
  }

  claim if result == 0 { print_markers returned _ or cli.report called }

  options = cli.read<Options>("intro-finder") catch e { return cli.report(e) }
  names = episode_names(options) catch e { return refuse(e) }
  check_targets(options, names) catch e { return refuse(e) }
  format = audio.Format { rate: options.rate, channels: options.channels }
  prints = read_episodes(options.episodes, format) catch e { return refuse(e) }

  if prints.size < options.min_episodes {
    Log.line(
      "intro-finder: a marker needs {options.min_episodes} episodes, so there are none (see --min-episodes)"
    )
  }

  is_complete = print_markers(options, names, prints) catch e {
    return io.report(3, "intro-finder: the output is incomplete: {e}")
  }

  if is_complete { 0 } else { 3 }
}

// Returns each episode's outcomes, or none if no skip files were asked for.
fn update_skip_files(options: Options, names: [Text], episodes: [Episode]) -> List<List<Outcome>>? {
  require names.size == episodes.size

  // Each file is made from one episode's name and its own markers, for its format's folder.
  claim before update_skip_file(folder, file, is_dry_run) {
    is_dry_run == options.dry_run and any target in options.targets() {
      identical(folder, target.folder) and any index in 0..episodes.size {
        file == SkipFile(target.format, names[index], episodes[index].skips)
      }
    }
  }

  targets = options.targets()
  if targets.is_empty() { return none }

  List.filled_by(episodes.size, index => targets.map(target => {
    file = SkipFile(target.format, names[index], episodes[index].skips)
    update_skip_file(target.folder, file, options.dry_run)
  }))
}

fn update_skip_file(folder: cli.File, file: SkipFile, is_dry_run: Bool) -> Outcome {
  claim before skip_folder.update(path, given) {
    not is_dry_run and path == folder.path() and given == file
  }

  outcome = if is_dry_run {
    skip_folder.preview(folder.path(), file)
  } else {
    skip_folder.update(folder.path(), file)
  }

  if outcome.problem is some(problem) { log_problem(problem) }
  outcome
}

// Returns the leftovers' outcomes in the order that they're reported, or none without --prune.
fn prune_folders(options: Options, names: [Text]) -> Pruned? {
  claim (result is none) == not options.prune

  // Each folder is pruned of just its own format, and for all of the episodes.
  claim before leftovers.prune(path, format, spared, _, is_dry_run) {
    options.prune
      and spared == names
      and is_dry_run == options.dry_run
      and (if format == :edl { options.edl } else { options.chapters }) is some(folder)
      and path == folder.path()
  }

  if not options.prune { return none }

  folders = options.targets().map(target => target.folder.path())
  var pruned = Pruned { leftovers: [], folder_problems: [] }
  for target in options.targets() {
    own = leftovers.prune(target.folder.path(), target.format, names, folders, options.dry_run)
    pruned.leftovers.append(take own.leftovers)
    pruned.folder_problems.append(take own.folder_problems)
  }

  pruned.leftovers.sort_by(outcome => system.raw_name_bytes(outcome.name))
  for problem in pruned.problems() { log_problem(problem) }

  pruned
}

fn log_problem(problem: Str) { Log.line("intro-finder: {system.unquoted_line(problem)}") }

// Returns false if a skip file or a leftover had a problem.
fn print_markers(options: Options, names: [Text], prints: [List<Fingerprint>]) -> Bool
    fails io.Error {
  // What's printed is the season's markers, and they keep the rules that the user set.
  claim if succeeds {
    episodes = season.analyze(prints, options.rules())
    season.keeps_rules(prints, episodes, options.rules())
      and io.printed() is some(output)
      and if options.json {
        json_report.lists_markers(output, names, episodes)
      } else {
        any update_skip_files(_, _, _) returned outcomes {
          any prune_folders(_, _) returned pruned {
            actions = report.action_lines(outcomes, pruned)
            output.ends_with(actions)
              and report.lists_markers(output[..output.size - actions.size], names, episodes)
          }
        }
      }
  }

  // The skip files are made from those same markers.
  claim before update_skip_files(given, called_as, found) {
    identical(given, options)
      and called_as == names
      and found == season.analyze(prints, options.rules())
  }

  // Pruning comes once they're done, and spares the same episodes.
  claim before prune_folders(given, called_as) {
    identical(given, options) and called_as == names and update_skip_files returned _
  }

  episodes = season.analyze(prints, options.rules())
  outcomes = update_skip_files(options, names, episodes)
  pruned = prune_folders(options, names)
  output = if options.json {
    json_report.encode(names, episodes, outcomes, pruned)
  } else {
    report.as_text(names, episodes) + report.action_lines(outcomes, pruned)
  }

  io.with_stdout(add => add(output))
  (outcomes else []).all(own => own.all(outcome => outcome.problem is none))
    and (pruned?.problems() else []).is_empty()
}
