// intro-finder --rate HZ --channels N EPISODE...
import cli
import io
import system
import ./audio
import ./folders { prune_folders, update_skip_files }
import ./inputs { BadInput, check_targets, episode_names, read_episodes }
import ./json_report
import ./leftovers { Pruned }
import ./options { Options }
import ./report
import ./season { Episode }
import ./skip_folder { Outcome }

// The options and the names are the user's, and have been accepted. The markers were found by those
// options in the user's files, and keep the rules that the user set.
spec fn is_users_season(options: Options, names: [Text], episodes: [Episode]) -> Bool {
  (any cli.read<Options>(_, _, _, _, _) returned read { identical(options, read) })
    and (any episode_names(asked) returned got { identical(asked, options) and got == names })
    and (any check_targets(checked, listed) returned _ {
      identical(checked, options) and listed == names
    })
    and any read_episodes(files, read_as) returned prints {
      identical(files, options.episodes)
        and read_as.rate == options.rate
        and read_as.channels == options.channels
        and episodes == season.analyze(prints, options.rules())
        and season.keeps_rules(prints, episodes, options.rules())
    }
}

fn main() -> u8 {
  claim never uses Stdout except [cli.read, cli.report, print_report]
  claim print_report.calls.size <= 1

  // Nothing is changed but skip files and their ledger, and only once all the input is accepted.
  claim never uses files except [
    files.read,
    skip_folder.update,
    skip_folder.preview,
    leftovers.prune,
  ]
  claim never uses skip_folder.update except [folders.update_skip_file]
  claim never uses folders.update_skip_file except [update_skip_files]
  claim never uses leftovers.prune except [prune_folders]
  claim before update_skip_files(given, called_as, found) {
    is_users_season(given, called_as, found)
  }

  // Pruning comes once the skip files are done, and spares the same episodes.
  claim before prune_folders(given, called_as) {
    any update_skip_files(used, named, _) returned _ {
      identical(used, given) and named == called_as
    }
  }

  // The report has the markers that the skip files were made from, and says what was done.
  claim before print_report(given, called_as, found, done, cleared) {
    is_users_season(given, called_as, found)
      and (every update_skip_files(used, named, marked) returned _ {
        identical(used, given) and named == called_as and marked == found
      })
      and (any update_skip_files(_, _, _) returned got { got == done })
      and any prune_folders(_, _) returned got { got == cleared }
  }

  claim if result == 0 { print_report returned _ or cli.report called }

  options = cli.read<Options>("intro-finder") catch e { return cli.report(e) }
  names = episode_names(options) catch e { return refuse(e) }
  check_targets(options, names) catch e { return refuse(e) }
  format = audio.Format { rate: options.rate, channels: options.channels }
  prints = read_episodes(options.episodes, format) catch e { return refuse(e) }

  if prints.size < options.min_episodes {
    Log.line(
      "intro-finder: a marker needs {options.min_episodes} episodes, so there are none (see --min-episodes)"
    )
  }

  episodes = season.analyze(prints, options.rules())
  outcomes = update_skip_files(options, names, episodes)
  pruned = prune_folders(options, names)
  print_report(options, names, episodes, outcomes, pruned) catch e {
    return io.report(3, "intro-finder: the output is incomplete: {e}")
  }

  if folders.had_problem(outcomes, pruned) { 3 } else { 0 }
}

fn refuse(input: BadInput) -> u8 {
  io.report(2, "intro-finder: {system.unquoted_line(input.message)}")
}

fn print_report(
  options: Options,
  names: [Text],
  episodes: [Episode],
  outcomes: List<List<Outcome>>?,
  pruned: Pruned?,
) fails io.Error {
  // What's printed is just these markers.
  claim if succeeds {
    io.printed() is some(output)
      and if options.json {
        json_report.lists_markers(output, names, episodes)
      } else {
        actions = report.action_lines(outcomes, pruned)
        output.ends_with(actions)
          and report.lists_markers(output[..output.size - actions.size], names, episodes)
      }
  }

  output = if options.json {
    json_report.encode(names, episodes, outcomes, pruned)
  } else {
    report.as_text(names, episodes) + report.action_lines(outcomes, pruned)
  }

  io.with_stdout(add => add(output))
}
