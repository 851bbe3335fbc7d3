// intro-finder --rate HZ --channels N EPISODE...
import cli
import io
import system
import ./audio
import ./fingerprint { Fingerprint }
import ./folders { prune_folders, update_skip_files }
import ./inputs { BadInput, check_targets, episode_names, read_episodes }
import ./json_report
import ./leftovers
import ./options { Options }
import ./report
import ./season
import ./skip_folder

fn refuse(input: BadInput) -> u8 {
  io.report(2, "intro-finder: {system.unquoted_line(input.message)}")
}

fn main() -> u8 {
  claim never uses Stdout except [cli.read, cli.report, print_markers]
  claim print_markers.calls.size <= 1

  // Nothing is changed but skip files and their ledger, and only once all the input is accepted.
  claim never uses files except [
    files.read,
    skip_folder.update,
    skip_folder.preview,
    leftovers.prune,
  ]
  claim never uses skip_folder.update except [folders.update_skip_file]
  claim never uses folders.update_skip_file except [update_skip_files]
  claim never uses update_skip_files except [print_markers]
  claim never uses leftovers.prune except [prune_folders]
  claim never uses prune_folders except [print_markers]
  claim before print_markers(given, called_as, _) {
    any check_targets(checked, listed) returned _ {
      identical(checked, given) and listed == called_as
    }
  }

  // The markers are made by the user's options, from the user's files.
  claim before print_markers(given, called_as, moments) {
    (any cli.read<Options>(_, _, _, _, _) returned read { identical(given, read) })
      and (any episode_names(asked) returned got { identical(asked, given) and got == called_as })
      and any read_episodes(files, read_as) returned got {
        identical(files, given.episodes)
          and read_as.rate == given.rate
          and read_as.channels == given.channels
          and got == moments
      }
  }

  claim if result == 0 { print_markers returned _ or cli.report called }

  options = cli.read<Options>("intro-finder") catch e { return cli.report(e) }
  names = episode_names(options) catch e { return refuse(e) }
  check_targets(options, names) catch e { return refuse(e) }
  format = audio.Format { rate: options.rate, channels: options.channels }
  prints = read_episodes(options.episodes, format) catch e { return refuse(e) }

  if prints.size < options.min_episodes {
    Log.line(
      "intro-finder: a marker needs {options.min_episodes} episodes, so there are none (see --min-episodes)"
    )
  }

  is_complete = print_markers(options, names, prints) catch e {
    return io.report(3, "intro-finder: the output is incomplete: {e}")
  }

  if is_complete { 0 } else { 3 }
}

// Returns false if a skip file or a leftover had a problem.
fn print_markers(options: Options, names: [Text], prints: [List<Fingerprint>]) -> Bool
    fails io.Error {
  // What's printed is the season's markers, and they keep the rules that the user set.
  claim if succeeds {
    episodes = season.analyze(prints, options.rules())
    season.keeps_rules(prints, episodes, options.rules())
      and io.printed() is some(output)
      and if options.json {
        json_report.lists_markers(output, names, episodes)
      } else {
        any update_skip_files(_, _, _) returned outcomes {
          any prune_folders(_, _) returned pruned {
            actions = report.action_lines(outcomes, pruned)
            output.ends_with(actions)
              and report.lists_markers(output[..output.size - actions.size], names, episodes)
          }
        }
      }
  }

  // The skip files are made from those same markers.
  claim before update_skip_files(given, called_as, found) {
    identical(given, options)
      and called_as == names
      and found == season.analyze(prints, options.rules())
  }

  // Pruning comes once they're done, and spares the same episodes.
  claim before prune_folders(given, called_as) {
    identical(given, options) and called_as == names and update_skip_files returned _
  }

  episodes = season.analyze(prints, options.rules())
  outcomes = update_skip_files(options, names, episodes)
  pruned = prune_folders(options, names)
  output = if options.json {
    json_report.encode(names, episodes, outcomes, pruned)
  } else {
    report.as_text(names, episodes) + report.action_lines(outcomes, pruned)
  }

  io.with_stdout(add => add(output))
  (outcomes else []).all(own => own.all(outcome => outcome.problem is none))
    and (pruned?.problems() else []).is_empty()
}
