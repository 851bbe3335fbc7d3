// Runs the real main on a simulated machine. The tests in end_to_end/ use these helpers too.
import server/scenarios { CommandResult, main_host, run_command, start_command, write_file }
import ./sounds { music, speech }

pub const mono = "--rate 8000 --channels 1"

// Each file's name and audio
pub type Season = List<(Text, List<u8>)>

// Names the episodes 1, 2, 3 and so on.
pub fn numbered(episodes: [List<u8>]) -> Season {
  List.filled_by(episodes.size, index => ("{index + 1}", copy episodes[index]))
}

// The machine has this season's files, and "tiny", which is one sample long.
pub fn with_season(season: Season, scene: fn()) {
  scenarios.run(main, autostart: false, files: [("tiny", "ab")], () => {
    for (name, contents) in season { write_file(name, contents) }
    scene()
  })
}

pub fn run(arguments: Str) -> CommandResult { run_command("{mono} {arguments}") }

// A run that succeeds, and has no warnings
pub fn printed(stdout: Str) -> CommandResult { CommandResult { stdout } }

// Every file's name and contents
pub fn disk() -> Map<Text, List<u8>> { main_host().edit_disk(disk => copy disk.files) }

// Each sample is written `copies` times, which makes a higher rate or more channels.
pub fn raw(samples: [F32], copies: Int = 1) -> List<u8> {
  var bytes = List<u8>()
  for sample in samples {
    level = (sample * 32_767.0).round().to_int(-32_768, 32_767) else panic("the sound is too loud")
    for _ in 0..copies { bytes.put_le16(u16.wrap(level)) }
  }

  bytes
}

// In files 1, 2 and 3, a theme of 6 seconds starts after 1, 2 and 3 seconds. File 4 has none, and
// begins by replaying the end of file 3.
fn spoken_season(copies: Int = 1) -> Season {
  with_theme = [1, 2, 3].map(number => {
    story = speech(number, 10)
    raw(story[..number * 8000] + music(1, 6) + story[number * 8000..], copies)
  })

  numbered(with_theme + [raw(speech(3, 10)[40_000..] + speech(4, 11), copies)])
}

test "a theme is marked in each episode that has it, in any format" with scenarios {
  (format, copies) =
    each((mono, 1), ("--rate 16000 --channels 2", 4), ("--rate 48000 --channels 2", 12))
  with_season(spoken_season(copies), () => {
    expect run_command("{format} --min-seconds 4 1 2 3 4") == printed("""
      Episode 1: 1
        intro    0:01.728 to  0:06.272  theme 1, in 3 episodes
      Episode 2: 2
        intro    0:02.688 to  0:07.296  theme 1, in 3 episodes
      Episode 3: 3
        intro    0:03.712 to  0:08.256  theme 1, in 3 episodes
      Episode 4: 4
        recap    0:00.896 to  0:04.096  from episode 3, not skipped
        no markers

      """)
  })
}

test "nothing is marked if it's too short or in too few episodes" with scenarios {
  options = each("", "--min-seconds 4 --min-episodes 4")
  with_season(spoken_season(), () => {
    expect run("{options} 1 2 3 4") == printed("""
      Episode 1: 1
        no markers
      Episode 2: 2
        no markers
      Episode 3: 3
        no markers
      Episode 4: 4
        recap    0:00.896 to  0:04.096  from episode 3, not skipped
        no markers

      """)
  })
}

test "a marker has to last 10 seconds, unless the user says otherwise" with scenarios {
  // A marker stops about a second short of each end.
  (seconds, marked) = each((11, 0), (12, 3))
  episodes = [1, 2, 3].map(n => raw(speech(n, 1) + music(1, seconds) + speech(n + 3, 6)))
  with_season(numbered(episodes), () => { expect run("1 2 3").stdout.count("intro") == marked })
}

test "a season that's too small for any marker gets a warning" with scenarios {
  with_season([], () => {
    expect run("tiny tiny").stderr.contains("a marker needs 3 episodes")
    expect run("--min-episodes 2 tiny tiny").stderr == ""
    expect run("tiny") == CommandResult {
      stdout: "Episode 1: tiny\n  no markers\n",
      stderr: "intro-finder: a marker needs 3 episodes, so there are none (see --min-episodes)\n",
    }
  })
}

test "--json prints JSON" with scenarios {
  with_season([], () => {
    expect run("--json tiny").stdout
      == `{"episodes":[{"number":1,"file":"tiny","markers":[],"recaps":[],"theme_changes":[]}]}`
        + "\n"
  })
}

test "a reader that goes away ends the tool with 141" with scenarios {
  with_season([], () => {
    process = start_command("{mono} tiny")
    process.close_output()
    expect process.wait_for_exit(1m) == 141
  })
}
