// Reads and checks all that the user gave, before anything is printed or changed.
import cli
import cores
import io
import ./audio
import ./fingerprint { Fingerprint }
import ./names as name_list
import ./options { Options, Target }
import ./recording
import ./skip_files

// A reason to stop before anything is printed or changed
pub data BadInput { message: Text }

pub fn episode_names(options: Options) -> List<Text> {
  claim if succeeds {
    if options.names is some(given) {
      any read_names(list, _) returned got { identical(list, given) and got == result }
    } else {
      result == options.episodes.map(file => file.text())
    }
  }

  list = options.names else return options.episodes.map(file => file.text())
  read_names(list, options.episodes) catch e { fail BadInput { message: "--names: {e.message}" } }
}

fn read_names(list: cli.File, episodes: [cli.File]) -> List<Text> {
  claim never uses files except [files.read]
  claim if succeeds {
    result.size == episodes.size and any io.read(path, _) returned contents {
      path == list.path() and result == name_list.parse(contents)
    }
  }

  if pipe_of(list) is some(pipe)
      and episodes.any(file => pipe_of(file) is some(other) and other.is_same_file(pipe)) {
    fail BadInput { message: "\"{list.text()}\": it's the same pipe as an episode" }
  }

  names = name_list.parse(io.read(list.path()) catch e { fail BadInput { message: "{e}" } })
  if names.size != episodes.size {
    counts =
      "{names.size.with_noun("name", "names")} for {episodes.size.with_noun("episode", "episodes")}"
    fail BadInput { message: "\"{list.text()}\": it has {counts}" }
  }

  if names.first_where(name => name.ends_with("/")) is some(name) {
    fail BadInput { message: "\"{list.text()}\": \"{name}\" ends in a slash" }
  }

  names
}

// This comes before any audio is read, which may take minutes through a pipe.
pub fn check_targets(options: Options, names: [Text]) {
  targets = options.targets()
  if targets.is_empty() { return }

  for target in targets { check_folder(target) }

  if options.names is none {
    for file in options.episodes {
      if pipe_of(file) is not none {
        fail BadInput { message: "\"{file.text()}\": it's a pipe, so skip files need --names" }
      }
    }
  }

  if skip_files.find_clash(names) is some((first, second)) {
    fail BadInput {
      message: "\"{names[first]}\" and \"{names[second]}\" would have the same skip files",
    }
  }
}

fn check_folder(target: Target) {
  option = "--{target.format.name}"
  path = target.folder.path()
  found = io.stat(path) catch e { fail BadInput { message: "{option}: {e}" } }
  stat = found else fail BadInput { message: "{option}: {io.error(path, :missing)}" }
  if stat.kind != :folder {
    fail BadInput { message: "{option}: {io.error(path, :not_folder)}" }
  }
}

pub fn read_episodes(files: [cli.File], format: audio.Format) -> List<List<Fingerprint>> {
  claim never uses files except [files.read]

  // The fingerprints are in the order of their files.
  claim if succeeds {
    result.size == files.size and every i, moments in result {
      any read_episode(file, given) returned got {
        identical(file, files[i]) and given == format and got == moments
      }
    }
  }

  refuse_repeated_pipes(files)
  cores.map(files, file => read_episode(file, format))
}

fn read_episode(file: cli.File, format: audio.Format) -> List<Fingerprint> {
  claim if succeeds {
    any recording.read(path, given) returned got {
      path == file.path() and given == format and got == result
    }
  }

  recording.read(file.path(), format) catch e {
    fail match e {
      recording.Problem(problem) => BadInput { message: "\"{file.text()}\": {problem.message}" }
      io.Error(error) => BadInput { message: "{error}" }
    }
  }
}

// Two readers of one pipe would each get only some of its audio, which would misplace its markers.
fn refuse_repeated_pipes(files: [cli.File]) {
  pipes = files.map(file => pipe_of(file))
  for index, found in pipes {
    pipe = found else continue
    if pipes[..index].find_where(it => it is some(other) and other.is_same_file(pipe))
        is some(first) {
      fail BadInput {
        message: "\"{files[index].text()}\": it's the same pipe as episode {first + 1}",
      }
    }
  }
}

// This is none for a missing file too, which is reported when it's read.
fn pipe_of(file: cli.File) -> io.Stat? {
  stat = try (io.stat(file.path()) catch e { fail BadInput { message: "{e}" } })
  if stat.kind == :pipe { stat } else { none }
}
