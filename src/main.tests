// These tests run the real main on a simulated machine.
import random
import system
import server/scenarios {
  CommandResult, main_host, read_file, run_command, start_command, write_file,
}
import ./sounds { music, silence, speech }

const mono = "--rate 8000 --channels 1"

// Each file's name and audio
type Season = List<(Text, List<u8>)>

// Names the episodes 1, 2, 3 and so on.
fn numbered(episodes: [List<u8>]) -> Season {
  List.filled_by(episodes.size, index => ("{index + 1}", copy episodes[index]))
}

// The machine has this season's files, and "tiny", which is one sample long.
fn with_season(season: Season, scene: fn()) {
  scenarios.run(main, autostart: false, files: [("tiny", "ab")], () => {
    for (name, contents) in season { write_file(name, contents) }
    scene()
  })
}

fn run(arguments: Str) -> CommandResult { run_command("{mono} {arguments}") }

// A run that succeeds, and has no warnings
fn printed(stdout: Str) -> CommandResult { CommandResult { stdout } }

// Each sample is written `copies` times, which makes a higher rate or more channels.
fn raw(samples: [F32], copies: Int = 1) -> List<u8> {
  var bytes = List<u8>()
  for sample in samples {
    level = (sample * 32_767.0).round().to_int(-32_768, 32_767) else panic("the sound is too loud")
    for _ in 0..copies { bytes.put_le16(u16.wrap(level)) }
  }

  bytes
}

// In files 1, 2 and 3, a theme of 6 seconds starts after 1, 2 and 3 seconds. File 4 has none, and
// begins by replaying the end of file 3.
fn spoken_season(copies: Int = 1) -> Season {
  with_theme = [1, 2, 3].map(number => {
    story = speech(number, 10)
    raw(story[..number * 8000] + music(1, 6) + story[number * 8000..], copies)
  })

  numbered(with_theme + [raw(speech(3, 10)[40_000..] + speech(4, 11), copies)])
}

test "a theme is marked in each episode that has it, in any format" with scenarios {
  (format, copies) =
    each((mono, 1), ("--rate 16000 --channels 2", 4), ("--rate 48000 --channels 2", 12))
  with_season(spoken_season(copies), () => {
    expect run_command("{format} --min-seconds 4 1 2 3 4") == printed("""
      Episode 1: 1
        intro    0:01.728 to  0:06.272  theme 1, in 3 episodes
      Episode 2: 2
        intro    0:02.688 to  0:07.296  theme 1, in 3 episodes
      Episode 3: 3
        intro    0:03.712 to  0:08.256  theme 1, in 3 episodes
      Episode 4: 4
        recap    0:00.896 to  0:04.096  from episode 3, not skipped
        no markers

      """)
  })
}

test "nothing is marked if it's too short or in too few episodes" with scenarios {
  options = each("", "--min-seconds 4 --min-episodes 4")
  with_season(spoken_season(), () => {
    expect run("{options} 1 2 3 4") == printed("""
      Episode 1: 1
        no markers
      Episode 2: 2
        no markers
      Episode 3: 3
        no markers
      Episode 4: 4
        recap    0:00.896 to  0:04.096  from episode 3, not skipped
        no markers

      """)
  })
}

test "naming a file three times doesn't make it recur, even if it has silent pauses"
    with scenarios {
  sound = if each(false, true) {
    speech(1, 14) + silence(12) + speech(2, 14)
  } else {
    speech(1, 20)
  }

  with_season([("a", raw(sound))], () => {
    copy_report = "a\n  a copy of episode 1, so it isn't counted\n  no markers\n"
    expect run("a a a")
      == printed("Episode 1: a\n  no markers\nEpisode 2: {copy_report}Episode 3: {copy_report}")
  })
}

test "a marker has to last 10 seconds, unless the user says otherwise" with scenarios {
  // A marker stops about a second short of each end.
  (seconds, marked) = each((11, 0), (12, 3))
  episodes = [1, 2, 3].map(n => raw(speech(n, 1) + music(1, seconds) + speech(n + 3, 6)))
  with_season(numbered(episodes), () => { expect run("1 2 3").stdout.count("intro") == marked })
}

test "a season that's too small for any marker gets a warning" with scenarios {
  with_season([], () => {
    expect run("tiny tiny").stderr.contains("a marker needs 3 episodes")
    expect run("--min-episodes 2 tiny tiny").stderr == ""
    expect run("tiny") == CommandResult {
      stdout: "Episode 1: tiny\n  no markers\n",
      stderr: "intro-finder: a marker needs 3 episodes, so there are none (see --min-episodes)\n",
    }
  })
}

test "--json prints JSON" with scenarios {
  with_season([], () => {
    expect run("--json tiny").stdout
      == `{"episodes":[{"number":1,"file":"tiny","markers":[],"recaps":[],"theme_changes":[]}]}`
        + "\n"
  })
}

test "an episode that can't be read stops the run" with scenarios {
  has_header = "it has a header, so convert it to raw 16-bit samples first"
  (contents, problem) = each<(Str, Str)>(
    ("", "it's empty"),
    ("RIFF....WAVE", has_header),
    ("....ftypisom", has_header),
    ("ID3\u{3}mAmzmAmz", has_header),
    ("abc", "it ends partway through a sample, so it's cut off or --channels is wrong"),
  )

  with_season([], () => {
    write_file("bad", contents)
    expect run(each("tiny bad", "tiny bad tiny"))
      == CommandResult { exit_code: 2, stderr: "intro-finder: \"bad\": {problem}\n" }
    expect run("tiny missing") == CommandResult {
      exit_code: 2,
      stderr: "intro-finder: \"missing\": no such file or folder\n",
    }
  })
}

test "a bad command line is refused" with scenarios {
  (arguments, culprit) = each(
    (mono, "EPISODE"),
    ("--channels 1 tiny", "--rate"),
    ("--rate 8000 tiny", "--channels"),
    ("--rate 44 --channels 1 tiny", "--rate"),
    ("--rate 8000 --channels 0 tiny", "--channels"),
    ("--rate 8000 --channels 1 --min-episodes 1 tiny", "--min-episodes"),
    ("--rate 8000 --channels 1 --min-seconds 0 tiny", "--min-seconds"),
    ("--rate 8000 --channels 1 --prune tiny", "--prune"),
  )

  with_season([], () => {
    result = run_command(arguments)
    expect result.exit_code == 2 and result.stdout == ""
    expect result.stderr.lines()[0].contains(culprit)
  })
}

test "a reader that goes away ends the tool with 141" with scenarios {
  with_season([], () => {
    process = start_command("{mono} tiny")
    process.close_output()
    expect process.wait_for_exit(1m) == 141
  })
}

// Letters that play as noise for this many ticks
fn noise(seed: Int, ticks: Size) -> List<u8> {
  var rng = random.new(seed), letters = List<u8>()
  for _ in 0..512 * ticks {
    letters.extend(if rng.chance(0.5) { "mz" } else { "mA" })
  }

  letters
}

fn with_pauses(parts: [List<u8>]) -> List<u8> { parts.join(quiet(12)) }

// e2 and e3 replay a scene that both e1 and pilot have. All but pilot have the theme.
fn replay_season() -> Season {
  (theme, scene) = (noise(1, 80), noise(2, 60))
  e1 = with_pauses([noise(3, 4), theme, scene, noise(4, 230)])
  e2 = with_pauses([noise(5, 4), scene, noise(6, 8), theme, noise(7, 110)])
  e4 = with_pauses([noise(11, 10), theme, noise(12, 90)])
  [
    ("e1", e1),
    ("e2", e2),
    ("e3", with_pauses([noise(8, 2), scene, noise(9, 14), theme, noise(10, 110)])),
    ("e4", e4),
    ("pilot", with_pauses([noise(13, 20), scene, noise(14, 90)])),
    ("e1-cut", copy e1[..1024 * 310]),
    ("e4+e2", e4 + e2),
  ]
}

test "a scene isn't skipped where it first plays, beside a commoner theme" with scenarios {
  with_season(replay_season(), () => {
    expect run("--min-seconds 2 e1 e2 e3 e4") == printed("""
      Episode 1: e1
        intro    0:01.280 to  0:05.888  theme 1, in 4 episodes
      Episode 2: e2
        intro    0:01.280 to  0:04.608  theme 2, in 3 episodes
        intro    0:07.168 to  0:11.776  theme 1, in 4 episodes
      Episode 3: e3
        intro    0:01.152 to  0:04.480  theme 2, in 3 episodes
        intro    0:07.424 to  0:12.032  theme 1, in 4 episodes
      Episode 4: e4
        intro    0:01.664 to  0:06.272  theme 1, in 4 episodes

      """)
  })
}

test "a scene isn't skipped where it first plays, beside a longer theme" with scenarios {
  with_season(replay_season(), () => {
    expect run("--min-seconds 2 e1 e2 e3") == printed("""
      Episode 1: e1
        intro    0:01.280 to  0:05.888  theme 1, in 3 episodes
      Episode 2: e2
        intro    0:01.280 to  0:04.608  theme 2, in 3 episodes
        intro    0:07.168 to  0:11.776  theme 1, in 3 episodes
      Episode 3: e3
        intro    0:01.152 to  0:04.480  theme 2, in 3 episodes
        intro    0:07.424 to  0:12.032  theme 1, in 3 episodes

      """)
  })
}

test "a scene isn't skipped in a pilot with no theme, and keeps its number" with scenarios {
  with_season(replay_season(), () => {
    expect run("--min-seconds 2 pilot e2 e3 e4") == printed("""
      Episode 1: pilot
        no markers
      Episode 2: e2
        intro    0:01.280 to  0:04.608  theme 1, in 3 episodes
        intro    0:07.168 to  0:11.776  theme 2, in 3 episodes
      Episode 3: e3
        intro    0:01.152 to  0:04.480  theme 1, in 3 episodes
        intro    0:07.424 to  0:12.032  theme 2, in 3 episodes
      Episode 4: e4
        intro    0:01.664 to  0:06.272  theme 2, in 3 episodes

      """)
  })
}

test "what two cuts of an episode share is no marker and no recap" with scenarios {
  with_season(replay_season(), () => {
    expect run("--min-seconds 2 e1 e1-cut e4") == printed("""
      Episode 1: e1
        no markers
      Episode 2: e1-cut
        no markers
      Episode 3: e4
        no markers

      """)
  })
}

test "two cuts each earn a marker, and elsewhere only the earlier counts" with scenarios {
  with_season(replay_season(), () => {
    expect run("--min-seconds 2 e1 e1-cut e2 e4") == printed("""
      Episode 1: e1
        intro    0:01.280 to  0:05.888  theme 1, in 3 episodes
      Episode 2: e1-cut
        intro    0:01.280 to  0:05.888  theme 1, in 3 episodes
      Episode 3: e2
        recap    0:01.280 to  0:04.608  from episode 1, not skipped
        intro    0:07.168 to  0:11.776  theme 1, in 3 episodes
      Episode 4: e4
        intro    0:01.664 to  0:06.272  theme 1, in 3 episodes

      """)
  })
}

test "a double episode is a cut of its halves, which still count as two" with scenarios {
  with_season(replay_season(), () => {
    expect run("--min-seconds 2 e1 e4 e2 e4+e2") == printed("""
      Episode 1: e1
        intro    0:01.280 to  0:05.888  theme 1, in 3 episodes
      Episode 2: e4
        intro    0:01.664 to  0:06.272  theme 1, in 3 episodes
      Episode 3: e2
        recap    0:01.280 to  0:04.608  from episode 1, not skipped
        intro    0:07.168 to  0:11.776  theme 1, in 3 episodes
      Episode 4: e4+e2
        no markers

      """)
  })
}

test "a scene that was previewed after the credits isn't a recap" with scenarios {
  (credits, scene) = (noise(1, 80), noise(2, 60))
  first = with_pauses([noise(3, 160), credits, scene])
  second = with_pauses([noise(4, 6), scene, noise(5, 60), credits, noise(6, 4)])
  with_season([("v1", first), ("v2", second)], () => {
    expect run("--min-seconds 2 --min-episodes 2 v1 v2") == printed("""
      Episode 1: v1
        credits  0:11.264 to  0:15.872  theme 1, in 2 episodes
      Episode 2: v2
        credits  0:10.624 to  0:15.232  theme 1, in 2 episodes

      """)
  })
}

test "--names replaces the episodes' names, in the text and the JSON" with scenarios {
  with_season([], () => {
    write_file("list", "tv/a.mkv\r\n\r\nb\tc")
    expect run("--min-episodes 2 --names list tiny tiny") == CommandResult {
      stdout: "Episode 1: tv/a.mkv\n  no markers\nEpisode 2: b\u{fffd}c\n  no markers\n",
    }

    json = run("--json --names list tiny tiny").stdout
    expect json.contains(`"number":1,"file":"tv/a.mkv"`)
    expect json.contains(`"number":2,"file":"b\tc"`)
  })
}

test "names that don't suit the episodes stop the run" with scenarios {
  (contents, problem) = each(
    (none, "no such file or folder"),
    (some("\n"), "it has 0 names for 2 episodes"),
    (some("a\n"), "it has 1 name for 2 episodes"),
    (some("a\nb\nc\n"), "it has 3 names for 2 episodes"),
    (some("a\ntv/\r\n"), `"tv/" ends in a slash`),
  )

  with_season([], () => {
    if contents is some(text) { write_file("list", text) }
    expect run("--names list tiny tiny")
      == CommandResult { exit_code: 2, stderr: "intro-finder: --names: \"list\": {problem}\n" }
  })
}

fn quiet(ticks: Size) -> List<u8> { copy "m^".repeat(512 * ticks).bytes }

fn main_theme() -> List<u8> { noise(1, 110) }

fn replayed() -> List<u8> { noise(2, 70) }

// The nth episode that has just the theme
fn plain(n: Int) -> List<u8> { noise(10 + n, 6 + 4 * n) + main_theme() + noise(20 + n, 52) }

// The nth episode that cuts from the replayed scene to the theme
fn replay(n: Int) -> List<u8> {
  replayed() + main_theme() + noise(30 + n, 58 + 2 * n) + quiet(10)
}

test "a scene isn't skipped where it first plays, if its replays run into the theme"
    with scenarios {
  first = noise(3, 8) + main_theme() + noise(4, 14) + replayed() + noise(5, 60) + quiet(115)
  season = numbered([first, replay(1), replay(2), replay(3), plain(1), plain(2)])
  with_season(season, () => {
    expect run("--min-seconds 2 1 2 3 4 5 6") == printed("""
      Episode 1: 1
        intro    0:01.344 to  0:06.720  theme 1, in 6 episodes
      Episode 2: 2
        intro    0:00.896 to  0:10.752  theme 1, in 3 episodes
      Episode 3: 3
        intro    0:00.896 to  0:10.688  theme 1, in 3 episodes
      Episode 4: 4
        intro    0:00.896 to  0:10.688  theme 1, in 3 episodes
      Episode 5: 5
        intro    0:01.472 to  0:06.848  theme 1, in 6 episodes
      Episode 6: 6
        intro    0:01.728 to  0:07.104  theme 1, in 6 episodes

      """)
  })
}

// An episode where the scene first plays, right before the theme
fn joined() -> List<u8> {
  noise(3, 12) + replayed() + main_theme() + noise(4, 70) + quiet(10)
}

test "just the theme is marked where a scene first plays right before it" with scenarios {
  season = numbered([joined(), replay(1), replay(2), plain(1), plain(2), plain(3)])
  with_season(season, () => {
    expect run("--min-seconds 2 1 2 3 4 5 6") == printed("""
      Episode 1: 1
        intro    0:06.080 to  0:11.456  theme 1, in 6 episodes
      Episode 2: 2
        intro    0:00.896 to  0:10.752  theme 1, in 3 episodes
      Episode 3: 3
        intro    0:00.896 to  0:10.752  theme 1, in 3 episodes
      Episode 4: 4
        intro    0:01.472 to  0:06.848  theme 1, in 6 episodes
      Episode 5: 5
        intro    0:01.728 to  0:07.104  theme 1, in 6 episodes
      Episode 6: 6
        intro    0:01.984 to  0:07.360  theme 1, in 6 episodes

      """)
  })
}

test "a scene that first plays before the theme is protected in midseason too" with scenarios {
  season = numbered([plain(1), plain(2), plain(3), joined(), replay(1), replay(2)])
  with_season(season, () => {
    expect run("--min-seconds 2 1 2 3 4 5 6") == printed("""
      Episode 1: 1
        intro    0:01.472 to  0:06.848  theme 1, in 6 episodes
      Episode 2: 2
        intro    0:01.728 to  0:07.104  theme 1, in 6 episodes
      Episode 3: 3
        intro    0:01.984 to  0:07.360  theme 1, in 6 episodes
      Episode 4: 4
        intro    0:06.080 to  0:11.456  theme 1, in 6 episodes
      Episode 5: 5
        intro    0:00.896 to  0:10.752  theme 1, in 3 episodes
      Episode 6: 6
        intro    0:00.896 to  0:10.752  theme 1, in 3 episodes

      """)
  })
}

// The nth episode that replays the scene well before its theme, and goes on with this
fn replay_then(n: Int, rest: [u8]) -> List<u8> { replayed() + noise(40 + n, 10 + 4 * n) + rest }

// Three episodes that have nothing beside the theme. The first of them replays the scene.
fn bare_three() -> List<List<u8>> {
  [replayed() + noise(6, 16) + main_theme() + noise(7, 75) + quiet(20), plain(1), plain(2)]
}

test "the theme outranks a scene, though some episodes have a jingle after it" with scenarios {
  jingle = noise(8, 84)
  first = noise(3, 8) + main_theme() + jingle + replayed() + noise(4, 80) + quiet(200)
  replays = [1, 2].map(n => {
    replay_then(n, main_theme() + jingle[..1024 * 70] + noise(30 + n, 90) + quiet(20))
  })

  season = numbered([first] + replays + bare_three())
  with_season(season, () => {
    expect run("--min-seconds 2 1 2 3 4 5 6") == printed("""
      Episode 1: 1
        intro    0:01.344 to  0:06.784  theme 1, in 6 episodes
      Episode 2: 2
        intro    0:00.896 to  0:03.648  theme 2, in 4 episodes
        intro    0:06.208 to  0:16.064  theme 1, in 3 episodes
      Episode 3: 3
        intro    0:00.896 to  0:03.712  theme 2, in 4 episodes
        intro    0:06.464 to  0:16.320  theme 1, in 3 episodes
      Episode 4: 4
        intro    0:00.896 to  0:03.648  theme 2, in 4 episodes
        intro    0:06.400 to  0:11.712  theme 1, in 6 episodes
      Episode 5: 5
        intro    0:01.472 to  0:06.848  theme 1, in 6 episodes
      Episode 6: 6
        intro    0:01.728 to  0:07.104  theme 1, in 6 episodes

      """)
  })
}

test "the theme outranks a scene and keeps its count, though some have pauses around it"
    with scenarios {
  paused = quiet(16) + main_theme() + quiet(16)
  first = noise(3, 8) + paused + noise(4, 14) + replayed() + noise(5, 60) + quiet(165)
  replays = [1, 2].map(n => replay_then(n, paused + noise(30 + n, 70) + quiet(40)))
  season = numbered([first] + replays + bare_three())
  with_season(season, () => {
    expect run("--min-seconds 2 1 2 3 4 5 6") == printed("""
      Episode 1: 1
        intro    0:02.368 to  0:07.808  theme 1, in 6 episodes
      Episode 2: 2
        intro    0:00.896 to  0:03.648  theme 2, in 4 episodes
        intro    0:07.232 to  0:12.672  theme 1, in 6 episodes
      Episode 3: 3
        intro    0:00.896 to  0:03.712  theme 2, in 4 episodes
        intro    0:07.488 to  0:12.928  theme 1, in 6 episodes
      Episode 4: 4
        intro    0:00.896 to  0:03.648  theme 2, in 4 episodes
        intro    0:06.336 to  0:11.712  theme 1, in 6 episodes
      Episode 5: 5
        intro    0:01.472 to  0:06.848  theme 1, in 6 episodes
      Episode 6: 6
        intro    0:01.728 to  0:07.104  theme 1, in 6 episodes

      """)
  })
}

test "a theme with its middle cut out keeps its number" with scenarios {
  full = noise(1, 190)
  short = full[..1024 * 70] + full[1024 * 120..]
  with_full = [0, 1, 2].map(n => noise(10 + n, 8 + 4 * n) + full + noise(20 + n, 70))
  with_short = [0, 1, 2].map(n => noise(30 + n, 10 + 4 * n) + short + noise(40 + n, 56))
  with_season(numbered(with_full + with_short), () => {
    expect run("--min-seconds 4 1 2 3 4 5 6") == printed("""
      Episode 1: 1
        intro    0:01.344 to  0:11.840  theme 1, in 3 episodes
      Episode 2: 2
        intro    0:01.600 to  0:12.096  theme 1, in 3 episodes
      Episode 3: 3
        intro    0:01.856 to  0:12.352  theme 1, in 3 episodes
      Episode 4: 4
        intro    0:01.472 to  0:08.832  theme 1, in 3 episodes
      Episode 5: 5
        intro    0:01.728 to  0:09.088  theme 1, in 3 episodes
      Episode 6: 6
        intro    0:01.984 to  0:09.344  theme 1, in 3 episodes

      """)
  })
}

test "a theme change is reported though longer narration opens every episode" with scenarios {
  gaps = [14, 16, 18, 15, 17, 19]
  episodes = List.filled_by(6, n => {
    noise(1, 120) + noise(10 + n, gaps[n]) + noise(2 + n / 3, 95) + noise(20 + n, 80) + quiet(80)
  })

  with_season(numbered(episodes), () => {
    expect run("--min-seconds 2 1 2 3 4 5 6") == printed("""
      Episode 1: 1
        intro    0:00.896 to  0:06.848  theme 1, in 6 episodes
      Episode 2: 2
        intro    0:00.896 to  0:06.784  theme 1, in 6 episodes
        intro    0:09.600 to  0:13.952  theme 2, in 3 episodes
      Episode 3: 3
        intro    0:00.896 to  0:06.848  theme 1, in 6 episodes
        intro    0:09.728 to  0:14.080  theme 2, in 3 episodes
      Episode 4: 4
        the intro theme changes here, from 2 to 3
        intro    0:00.896 to  0:06.784  theme 1, in 6 episodes
      Episode 5: 5
        intro    0:00.896 to  0:06.848  theme 1, in 6 episodes
        intro    0:09.664 to  0:14.080  theme 3, in 3 episodes
      Episode 6: 6
        intro    0:00.896 to  0:06.784  theme 1, in 6 episodes
        intro    0:09.728 to  0:14.208  theme 3, in 3 episodes

      """)
  })
}

// e1 to e3 have an intro and credits, and e2 recaps e1. Their videos are named in "names".
fn show() -> Season {
  (theme, credits, recap) = (noise(1, 84), noise(2, 54), noise(3, 56))
  e1 = with_pauses([noise(4, 4), theme, noise(5, 60), recap, noise(6, 30), credits, noise(7, 32)])
  names = List.filled_by(4, n => "tv/Show.E0{n + 1}.mkv\r\n").join("") + "\r\n"
  [
    ("e1.raw", e1),
    ("e2.raw", with_pauses([recap, theme, noise(8, 130), credits, noise(9, 8)])),
    ("e3.raw", with_pauses([noise(10, 10), theme, noise(11, 100), credits, noise(12, 8)])),
    ("e4.raw", noise(13, 60)),
    ("names", concat([names])),
    ("tv/Show.E01.mkv", concat(["video"])),
  ]
}

// The show's report, with these names for its episodes. The last may have a note.
fn show_report(names: [Text], note: Str = "") -> Text {
  """
    Episode 1: {names[0]}
      intro    0:01.280 to  0:06.144  theme 1, in 3 episodes
      credits  0:19.072 to  0:22.016  theme 1, in 3 episodes
    Episode 2: {names[1]}
      recap    0:00.896 to  0:03.328  from episode 1, not skipped
      intro    0:04.608 to  0:09.472  theme 1, in 3 episodes
      credits  0:19.840 to  0:22.784  theme 1, in 3 episodes
    Episode 3: {names[2]}
      intro    0:01.664 to  0:06.528  theme 1, in 3 episodes
      credits  0:14.976 to  0:17.920  theme 1, in 3 episodes
    Episode 4: {names[3]}
    {note}  no markers

    """
}

// The same, with the episodes named for these videos
fn show_text(videos: [Str]) -> Text { show_report(videos.map(video => "tv/{video}.mkv")) }

const show_videos: [Str] = ["Show.E01", "Show.E02", "Show.E03", "Show.E04"]
const show_files = "e1.raw e2.raw e3.raw e4.raw"
const both = "--names names --edl tv --chapters tv"

// Every file's name and contents
fn disk() -> Map<Text, List<u8>> { main_host().edit_disk(disk => copy disk.files) }

const second_chapters = """
  CHAPTER01=00:00:00.000
  CHAPTER01NAME=Story
  CHAPTER02=00:00:04.608
  CHAPTER02NAME=Intro
  CHAPTER03=00:00:09.472
  CHAPTER03NAME=Story
  CHAPTER04=00:00:19.840
  CHAPTER04NAME=Credits
  CHAPTER05=00:00:22.784
  CHAPTER05NAME=Story

  """

test "skip files follow the markers from run to run, and edits are kept" with scenarios {
  with_season(show(), () => {
    write_file("tv/Show.E01.edl", "1.280\t6.144\t3\n19.072\t22.016\t3\n")
    write_file("tv/Show.E02.chapters.txt", second_chapters)
    write_file("tv/Show.E03.edl", "1.000\t6.000\t3\n")
    expect run("--min-seconds 2 {both} {show_files}") == printed(
      show_text(show_videos) + """
        unchanged Show.E01.edl
        wrote Show.E01.chapters.txt
        wrote Show.E02.edl
        unchanged Show.E02.chapters.txt
        kept Show.E03.edl
        wrote Show.E03.chapters.txt

        """
    )

    expect read_file("tv/Show.E02.edl") == "4.608\t9.472\t3\n19.840\t22.784\t3\n"

    before = disk()
    expect run("--min-seconds 2 --min-episodes 4 {both} --dry-run {show_files}") == printed("""
      Episode 1: tv/Show.E01.mkv
        no markers
      Episode 2: tv/Show.E02.mkv
        recap    0:00.896 to  0:03.328  from episode 1, not skipped
        no markers
      Episode 3: tv/Show.E03.mkv
        no markers
      Episode 4: tv/Show.E04.mkv
        no markers
      removed Show.E01.edl
      removed Show.E01.chapters.txt
      removed Show.E02.edl
      removed Show.E02.chapters.txt
      kept Show.E03.edl
      removed Show.E03.chapters.txt

      """)

    expect disk() == before

    edited = (read_file("tv/Show.E01.chapters.txt") else "").replace("Intro", "Titles")
    write_file("tv/Show.E01.chapters.txt", edited)
    expect run("--min-seconds 4 {both} {show_files}") == printed("""
      Episode 1: tv/Show.E01.mkv
        intro    0:01.280 to  0:06.144  theme 1, in 3 episodes
      Episode 2: tv/Show.E02.mkv
        recap    0:00.896 to  0:03.328  from episode 1, not skipped
        intro    0:04.608 to  0:09.472  theme 1, in 3 episodes
      Episode 3: tv/Show.E03.mkv
        intro    0:01.664 to  0:06.528  theme 1, in 3 episodes
      Episode 4: tv/Show.E04.mkv
        no markers
      updated Show.E01.edl
      kept Show.E01.chapters.txt
      updated Show.E02.edl
      updated Show.E02.chapters.txt
      kept Show.E03.edl
      updated Show.E03.chapters.txt

      """)

    expect read_file("tv/Show.E02.edl") == "4.608\t9.472\t3\n"

    expect run("--min-seconds 2 --min-episodes 4 --names names --edl tv --json {show_files}")
      == CommandResult {
        stdout: `{"episodes":[`
          + `{"number":1,"file":"tv/Show.E01.mkv","markers":[],"recaps":[],"theme_changes":[],`
          + `"skip_files":[{"name":"Show.E01.edl","action":"removed"}]},`
          + `{"number":2,"file":"tv/Show.E02.mkv","markers":[],`
          + `"recaps":[{"start_ms":896,"end_ms":3328,"sources":[1]}],"theme_changes":[],`
          + `"skip_files":[{"name":"Show.E02.edl","action":"removed"}]},`
          + `{"number":3,"file":"tv/Show.E03.mkv","markers":[],"recaps":[],"theme_changes":[],`
          + `"skip_files":[{"name":"Show.E03.edl","action":"kept"}]},`
          + `{"number":4,"file":"tv/Show.E04.mkv","markers":[],"recaps":[],"theme_changes":[],`
          + `"skip_files":[]}]}`
          + "\n",
      }

    expect read_file("tv/Show.E01.edl") is none and read_file("tv/Show.E02.edl") is none
    expect read_file("tv/Show.E03.edl") == "1.000\t6.000\t3\n"
    expect read_file("tv/Show.E01.chapters.txt") == edited
    expect read_file("tv/Show.E02.chapters.txt") is not none
  })
}

test "without --names, skip files are named for the audio, and a copy gets none" with scenarios {
  with_season(show(), () => {
    write_file("again.raw", read_file("e1.raw") else "")
    names: List<Text> = ["e1.raw", "./e2.raw", "e3.raw", "again.raw"]
    expect run("--min-seconds 2 --chapters tv {names.join(" ")}") == printed(
      show_report(names, note: "  a copy of episode 1, so it isn't counted\n")
        + "wrote e1.chapters.txt\nwrote e2.chapters.txt\nwrote e3.chapters.txt\n"
    )

    expect read_file("tv/e2.chapters.txt") == second_chapters
  })
}

test "a run that's refused changes nothing" with scenarios {
  (arguments, problem) = each(
    (
      "--names twins --edl tv {show_files}",
      `"a/pilot.E01.mkv" and "d/pilot.e01.mp4" would have the same skip files`,
    ),
    (
      "--chapters tv {show_files} ./e4.raw",
      `"e4.raw" and "./e4.raw" would have the same skip files`,
    ),
    (
      "--names names --edl tv e1.raw e2.raw e3.raw",
      `--names: "names": it has 4 names for 3 episodes`,
    ),
    ("--edl tv --chapters nowhere {show_files}", `--chapters: "nowhere": no such file or folder`),
    ("--edl names --chapters tv {show_files}", `--edl: "names": it isn't a folder`),
    ("--edl tv {show_files} missing", `"missing": no such file or folder`),
  )

  with_season(show(), () => {
    write_file("twins", "a/pilot.E01.mkv\nb.mkv\nc.mkv\nd/pilot.e01.mp4\n")
    before = disk()
    expect run("--min-seconds 2 {arguments}")
      == CommandResult { exit_code: 2, stderr: "intro-finder: {problem}\n" }
    expect disk() == before
  })
}

test "a skip file that can't be written is named, and the rest are done" with scenarios {
  option = each("--dry-run", "")
  long = "x".repeat(250)  // This only leaves room for ".edl".
  with_season(show(), () => {
    write_file("names", "{long}\nb\tb\nc\nd\n")
    result = run("--min-seconds 2 {both} {option} {show_files}")
    expect result.exit_code == 3
    expect result.stderr.lines() is [line] and line.contains("{long}.chapters.txt")
    expect result.stdout.ends_with(
      "  no markers\nwrote {long}.edl\nwrote b\u{fffd}b.edl\nwrote b\u{fffd}b.chapters.txt\n"
        + "wrote c.edl\nwrote c.chapters.txt\n"
    )

    expect (read_file("tv/b\tb.edl") is none) == (option == "--dry-run")
  })
}

fn unchanged_json(videos: [Str], endings: [Str], listed: Str) -> Text {
  files = videos.map(video => {
    endings.map(ending => "\{\"name\":\"{video}{ending}\",\"action\":\"unchanged\"}").join(",")
  })

  `{"episodes":[{"number":1,"file":"tv/`
    + videos[0]
    + `.mkv","markers":[`
    + `{"kind":"intro","start_ms":1280,"end_ms":6144,"theme":1,"also_in":[2,3]},`
    + `{"kind":"credits","start_ms":19072,"end_ms":22016,"theme":1,"also_in":[2,3]}],`
    + `"recaps":[],"theme_changes":[],"skip_files":[`
    + files[0]
    + "]},"
    + `{"number":2,"file":"tv/`
    + videos[1]
    + `.mkv","markers":[`
    + `{"kind":"intro","start_ms":4608,"end_ms":9472,"theme":1,"also_in":[1,3]},`
    + `{"kind":"credits","start_ms":19840,"end_ms":22784,"theme":1,"also_in":[1,3]}],`
    + `"recaps":[{"start_ms":896,"end_ms":3328,"sources":[1]}],`
    + `"theme_changes":[],"skip_files":[`
    + files[1]
    + "]},"
    + `{"number":3,"file":"tv/`
    + videos[2]
    + `.mkv","markers":[`
    + `{"kind":"intro","start_ms":1664,"end_ms":6528,"theme":1,"also_in":[1,2]},`
    + `{"kind":"credits","start_ms":14976,"end_ms":17920,"theme":1,"also_in":[1,2]}],`
    + `"recaps":[],"theme_changes":[],"skip_files":[`
    + files[2]
    + "]},"
    + `{"number":4,"file":"tv/`
    + videos[3]
    + `.mkv","markers":[],`
    + `"recaps":[],"theme_changes":[],"skip_files":[]}],"leftovers":[`
    + listed
    + "]}\n"
}

fn both_lines(action: Str, videos: [Str]) -> Text {
  videos.map(video => "{action} {video}.edl\n{action} {video}.chapters.txt\n").join("")
}

fn run_as(videos: [Str], options: Str, episodes: Str = show_files) -> CommandResult {
  write_file("names", videos.map(video => "tv/{video}.mkv\n").join(""))
  run("--min-seconds 2 --names names {options} {episodes}")
}

const folders = "--edl tv --chapters tv"

test "--prune clears away the skip files of videos that were renamed" with scenarios {
  set_time_limit(120s)
  first: [Str] = ["Show.E01", "Show.E02.TBA", "Show.E03.TBA", "Show.E04"]
  titled: [Str] = ["Show.E01", "Show.E02.Fog", "Show.E03.Rain", "Show.E04"]
  again: [Str] = ["show.e01", "Show.E02.Fog", "Show.E03.Storm", "Show.E04"]
  others = ["Show.E02.TBA.mkv", "Show.E02.TBA.srt", "notes.txt", "Show.E02.TBA.edl.bak"]
  with_season(show(), () => {
    for name in others { write_file("tv/{name}", name) }
    expect run_as(first, "{folders} --prune")
      == CommandResult { stdout: show_text(first) + both_lines("wrote", first[..3]) }

    retitled =
      show_text(titled) + both_lines("unchanged", titled[..1]) + both_lines("wrote", titled[1..3])
    expect run_as(titled, "{folders} --prune --dry-run") == CommandResult {
      stdout: retitled
        + "removed Show.E02.TBA.chapters.txt\nremoved Show.E02.TBA.edl\n"
        + "removed Show.E03.TBA.chapters.txt\nremoved Show.E03.TBA.edl\n",
    }

    expect run_as(titled, folders) == CommandResult { stdout: retitled }
    expect run_as(titled, "--edl tv --prune --json") == CommandResult {
      stdout: unchanged_json(
        titled,
        [".edl"],
        `{"name":"Show.E02.TBA.edl","action":"removed"},`
          + `{"name":"Show.E03.TBA.edl","action":"removed"}`,
      ),
    }

    refused = run_as(titled, "--prune")
    expect refused.exit_code == 2 and refused.stdout == "" and refused.stderr.contains("--prune")

    expect run_as(again, "{folders} --prune") == CommandResult {
      stdout: show_text(again)
        + both_lines("wrote", again[..1])
        + both_lines("unchanged", again[1..2])
        + both_lines("wrote", again[2..3])
        + "removed Show.E02.TBA.chapters.txt\nremoved Show.E03.Rain.chapters.txt\n"
        + "removed Show.E03.Rain.edl\nremoved Show.E03.TBA.chapters.txt\n",
    }

    expect run_as(again, "{folders} --prune --json")
      == CommandResult { stdout: unchanged_json(again, [".edl", ".chapters.txt"], "") }

    short = run_as(["Show.E01", "Show.E03.Storm"], "--chapters tv --prune", "e1.raw e3.raw")
    expect short.exit_code == 0 and short.stdout == """
      Episode 1: tv/Show.E01.mkv
        no markers
      Episode 2: tv/Show.E03.Storm.mkv
        no markers
      removed Show.E01.chapters.txt
      removed Show.E03.Storm.chapters.txt
      removed Show.E02.Fog.chapters.txt

      """

    for name in others { expect read_file("tv/{name}") == name }
    for name in ["show.e01.chapters.txt", "Show.E01.edl", "Show.E02.Fog.edl"] {
      expect read_file("tv/{name}") is not none
    }
  })
}

test "a refused or dry run prunes nothing, and an edited leftover is kept" with scenarios {
  with_season(show(), () => {
    expect run("--min-seconds 2 {both} {show_files}").exit_code == 0
    write_file("tv/Show.E02.edl", "4.000\t9.472\t3\n")
    before = disk()
    for arguments in [
      "tiny missing",
      "tiny ./tiny",
      "--chapters nowhere tiny",
      "--names names tiny",
    ] {
      expect run("--prune --edl tv {arguments}").exit_code == 2
    }

    expect run("--prune --edl tv --dry-run --json tiny").stdout.ends_with(
      `"leftovers":[{"name":"Show.E01.edl","action":"removed"},`
        + `{"name":"Show.E02.edl","action":"kept"},{"name":"Show.E03.edl","action":"removed"}]}`
        + "\n"
    )
    expect disk() == before

    result = run("--prune --edl tv tiny")
    expect result.exit_code == 0
      and result.stdout
        == "Episode 1: tiny\n  no markers\n"
          + "removed Show.E01.edl\nkept Show.E02.edl\nremoved Show.E03.edl\n"
    expect read_file("tv/Show.E02.edl") == "4.000\t9.472\t3\n"
  })
}

test "leftovers are sorted by their bytes, across both folders" with scenarios {
  not_utf8 = system.decode_file_name([0x80])
  with_season([], () => {
    for name in ["é", "a\nb", "Z", not_utf8] { write_file("one/{name}.edl", "") }
    for name in ["two/b.chapters.txt", "two/c.edl", "one/d.chapters.txt"] { write_file(name, "") }
    expect run("--prune --edl one --chapters two tiny").stdout.lines()[2..] == [
      "kept Z.edl",
      "kept a\u{fffd}b.edl",
      "kept b.chapters.txt",
      "kept \u{fffd}.edl",
      "kept é.edl",
    ]
  })
}

test "a leftover that can't be removed is named, and the rest are done" with scenarios {
  option = each("--dry-run", "")
  with_season(show(), () => {
    expect run("--min-seconds 2 --names names --edl tv {show_files}").exit_code == 0
    main_host().edit_disk(disk => disk.denied.push("tv/Show.E02.edl"))
    result = run("--min-episodes 2 --prune --edl tv {option} tiny e4.raw")
    expect result.exit_code == 3
    expect result.stderr.lines() is [line] and line.contains("Show.E02.edl")
    expect result.stdout.ends_with("  no markers\nremoved Show.E01.edl\nremoved Show.E03.edl\n")
  })
}
