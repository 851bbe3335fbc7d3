// intro-finder --rate HZ --channels N EPISODE...
import cli
import cores
import io
import system
import ./audio
import ./fingerprint { Fingerprint, tick_ms }
import ./json_report
import ./markers
import ./names as name_list
import ./recording
import ./report
import ./season

// Finds the intros and credits that recur in a season, and prints skip markers for them. Give it
// each episode in order, as raw signed 16-bit little-endian audio.
data Options {
  episodes: Files,
  rate: audio.Rate,                       // samples a second
  channels: audio.Channels,               // 1 for mono, 2 for stereo
  min_episodes: markers.MinEpisodes = 3,  // only mark sound that's in this many episodes
  min_seconds: Seconds = 10,              // only write markers that are this long
  json: Bool,                             // print JSON instead of text
  names: cli.File?,                       // name the episodes from this list, one to a line
}

Options is cli.Cli {
  episodes as "EPISODE"
  rate as "--rate HZ"
  names as "--names FILE"
}

type Files = List<cli.File> where it.size > 0
type Seconds = Int where 1 <= it <= 86_400

fn Options.rules(self) -> markers.Rules {
  claim result.min_episodes == @min_episodes
  claim 64 * (result.min_ticks - 1) < 1000 * @min_seconds <= 64 * result.min_ticks

  markers.Rules { min_episodes: @min_episodes, min_ticks: (@min_seconds * 1000).ceil_div(tick_ms) }
}

// A reason to stop before anything is printed or changed
type BadInput { message: Text }

fn read_episode(file: cli.File, format: audio.Format) -> List<Fingerprint> {
  claim if succeeds {
    any recording.read(path, given) returned got {
      path == file.path() and given == format and got == result
    }
  }

  recording.read(file.path(), format) catch e {
    fail match e {
      recording.Problem(problem) => BadInput { message: "\"{file.text()}\": {problem.message}" }
      io.Error(error) => BadInput { message: "{error}" }
    }
  }
}

// This is none for a missing file too, which is reported when it's read.
fn pipe_of(file: cli.File) -> io.Stat? {
  stat = try (io.stat(file.path()) catch e { fail BadInput { message: "{e}" } })
  if stat.kind == :pipe { stat } else { none }
}

// Two readers of one pipe would each get only some of its audio, which would misplace its markers.
fn refuse_repeated_pipes(files: [cli.File]) {
  pipes = files.map(file => pipe_of(file))
  for index, found in pipes {
    pipe = found else continue
    if pipes[..index].find_where(it => it is some(other) and other.is_same_file(pipe))
        is some(first) {
      fail BadInput {
        message: "\"{files[index].text()}\": it's the same pipe as episode {first + 1}",
      }
    }
  }
}

fn read_episodes(files: [cli.File], format: audio.Format) -> List<List<Fingerprint>> {
  claim never uses files except [files.read]

  // The fingerprints are in the order of their files.
  claim if succeeds {
    result.size == files.size and every i, moments in result {
      any read_episode(file, given) returned got {
        identical(file, files[i]) and given == format and got == moments
      }
    }
  }

  refuse_repeated_pipes(files)
  cores.map(files, file => read_episode(file, format))
}

fn read_names(list: cli.File, episodes: [cli.File]) -> List<Text> {
  claim never uses files except [files.read]
  claim if succeeds {
    result.size == episodes.size and any io.read(path, _) returned contents {
      path == list.path() and result == name_list.parse(contents)
    }
  }

  if pipe_of(list) is some(pipe)
      and episodes.any(file => pipe_of(file) is some(other) and other.is_same_file(pipe)) {
    fail BadInput { message: "\"{list.text()}\": it's the same pipe as an episode" }
  }

  names = name_list.parse(io.read(list.path()) catch e { fail BadInput { message: "{e}" } })
  if names.size != episodes.size {
    counts =
      "{names.size.with_noun("name", "names")} for {episodes.size.with_noun("episode", "episodes")}"
    fail BadInput { message: "\"{list.text()}\": it has {counts}" }
  }

  if names.first_where(name => name.ends_with("/")) is some(name) {
    fail BadInput { message: "\"{list.text()}\": \"{name}\" ends in a slash" }
  }

  names
}

fn episode_names(options: Options) -> List<Text> {
  claim if succeeds {
    if options.names is some(given) {
      any read_names(list, _) returned got { identical(list, given) and got == result }
    } else {
      result == options.episodes.map(file => file.text())
    }
  }

  list = options.names else return options.episodes.map(file => file.text())
  read_names(list, options.episodes) catch e { fail BadInput { message: "--names: {e.message}" } }
}

fn refuse(input: BadInput) -> u8 {
  io.report(2, "intro-finder: {system.unquoted_line(input.message)}")
}

fn main() -> u8 {
  claim never uses Stdout except [cli.read, cli.report, print_markers]
  claim print_markers.calls.size <= 1

  // The markers are made by the user's options, from the user's files.
  claim before print_markers(given, called_as, moments) {
    (any cli.read<Options>(_, _, _, _, _) returned read { identical(given, read) })
      and (any episode_names(asked) returned got { identical(asked, given) and got == called_as })
      and any read_episodes(files, read_as) returned got {
        identical(files, given.episodes)
          and read_as.rate == given.rate
          and read_as.channels == given.channels
          and got == moments
      }
  }

  claim if result == 0 { print_markers returned _ or cli.report called }

  options = cli.read<Options>("intro-finder") catch e { return cli.report(e) }
  names = episode_names(options) catch e { return refuse(e) }
  format = audio.Format { rate: options.rate, channels: options.channels }
  prints = read_episodes(options.episodes, format) catch e { return refuse(e) }

  if prints.size < options.min_episodes {
    Log.line(
      "intro-finder: a marker needs {options.min_episodes} episodes, so there are none (see --min-episodes)"
    )
  }

  print_markers(options, names, prints) catch e {
    return io.report(3, "intro-finder: the output is incomplete: {e}")
  }

  0
}

fn print_markers(options: Options, names: [Text], prints: [List<Fingerprint>]) fails io.Error {
  // What's printed is the season's markers, and they keep the rules that the user set.
  claim if succeeds {
    episodes = season.analyze(prints, options.rules())
    season.keeps_rules(prints, episodes, options.rules())
      and io.printed() is some(output)
      and if options.json {
        json_report.lists_markers(output, names, episodes)
      } else {
        report.lists_markers(output, names, episodes)
      }
  }

  episodes = season.analyze(prints, options.rules())
  output = if options.json {
    json_report.encode(names, episodes)
  } else {
    report.as_text(names, episodes)
  }

  io.with_stdout(add => add(output))
}
