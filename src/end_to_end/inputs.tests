// The options, the episodes and their names, and what's refused.
import server/scenarios { CommandResult, run_command, write_file }
import ../main { disk, mono, numbered, printed, run, with_season }
import ./noise { noise, with_pauses }
import ./seasons { new_credits_season, show, show_files }

test "a bad command line is refused" with scenarios {
  (arguments, culprit) = each(
    (mono, "EPISODE"),
    ("--channels 1 tiny", "--rate"),
    ("--rate 8000 tiny", "--channels"),
    ("--rate 44 --channels 1 tiny", "--rate"),
    ("--rate 8000 --channels 0 tiny", "--channels"),
    ("--rate 8000 --channels 1 --min-episodes 1 tiny", "--min-episodes"),
    ("--rate 8000 --channels 1 --min-seconds 0 tiny", "--min-seconds"),
    ("--rate 8000 --channels 1 --prune tiny", "--prune"),
  )

  with_season([], () => {
    result = run_command(arguments)
    expect result.exit_code == 2 and result.stdout == ""
    expect result.stderr.lines()[0].contains(culprit)
  })
}

test "an episode that can't be read stops the run" with scenarios {
  has_header = "it has a header, so convert it to raw 16-bit samples first"
  (contents, problem) = each<(Str, Str)>(
    ("", "it's empty"),
    ("RIFF....WAVE", has_header),
    ("....ftypisom", has_header),
    ("ID3\u{3}mAmzmAmz", has_header),
    ("abc", "it ends partway through a sample, so it's cut off or --channels is wrong"),
  )

  with_season([], () => {
    write_file("bad", contents)
    expect run(each("tiny bad", "tiny bad tiny"))
      == CommandResult { exit_code: 2, stderr: "intro-finder: \"bad\": {problem}\n" }
    expect run("tiny missing") == CommandResult {
      exit_code: 2,
      stderr: "intro-finder: \"missing\": no such file or folder\n",
    }
  })
}

test "--names replaces the episodes' names, in the text and the JSON" with scenarios {
  with_season([], () => {
    write_file("list", "tv/a.mkv\r\n\r\nb\tc")
    expect run("--min-episodes 2 --names list tiny tiny")
      == printed("Episode 1: tv/a.mkv\n  no markers\nEpisode 2: b\u{fffd}c\n  no markers\n")

    json = run("--json --names list tiny tiny").stdout
    expect json.contains(`"number":1,"file":"tv/a.mkv"`)
    expect json.contains(`"number":2,"file":"b\tc"`)
  })
}

test "names that don't suit the episodes stop the run" with scenarios {
  (contents, problem) = each(
    (none, "no such file or folder"),
    (some("\n"), "it has 0 names for 2 episodes"),
    (some("a\n"), "it has 1 name for 2 episodes"),
    (some("a\nb\nc\n"), "it has 3 names for 2 episodes"),
    (some("a\ntv/\r\n"), `"tv/" ends in a slash`),
  )

  with_season([], () => {
    if contents is some(text) { write_file("list", text) }
    expect run("--names list tiny tiny")
      == CommandResult { exit_code: 2, stderr: "intro-finder: --names: \"list\": {problem}\n" }
  })
}

test "a run that's refused changes nothing" with scenarios {
  (arguments, problem) = each(
    (
      "--names twins --edl tv {show_files}",
      `"a/pilot.E01.mkv" and "d/pilot.e01.mp4" would have the same skip files`,
    ),
    (
      "--chapters tv {show_files} ./e4.raw",
      `"e4.raw" and "./e4.raw" would have the same skip files`,
    ),
    (
      "--names names --edl tv e1.raw e2.raw e3.raw",
      `--names: "names": it has 4 names for 3 episodes`,
    ),
    ("--edl tv --chapters nowhere {show_files}", `--chapters: "nowhere": no such file or folder`),
    ("--edl names --chapters tv {show_files}", `--edl: "names": it isn't a folder`),
    ("--edl tv {show_files} missing", `"missing": no such file or folder`),
  )

  with_season(show(), () => {
    write_file("twins", "a/pilot.E01.mkv\nb.mkv\nc.mkv\nd/pilot.e01.mp4\n")
    before = disk()
    expect run("--min-seconds 2 {arguments}")
      == CommandResult { exit_code: 2, stderr: "intro-finder: {problem}\n" }
    expect disk() == before
  })
}

test "two episodes are too few for a marker, though they share a theme" with scenarios {
  with_season(new_credits_season(), () => {
    result = run("--min-seconds 2 s4 s5")
    expect result.exit_code == 0 and result.stderr.contains("--min-episodes")
    expect result.stdout == "Episode 1: s4\n  no markers\nEpisode 2: s5\n  no markers\n"
  })
}

test "a stereo file that ends between its channels stops the run" with scenarios {
  with_season(new_credits_season(), () => {
    write_file("odd", "mAmzmA")
    result = run_command("--rate 8000 --channels 2 s4 s5 odd")
    expect result.exit_code == 2 and result.stdout == "" and result.stderr.contains("partway")
  })
}

test "16 kHz stereo is marked at its true times" with scenarios {
  episodes = [1, 2, 3].map(n => {
    audio = with_pauses([noise(10 + n, 2 * n), noise(1, 56), noise(20 + n, 44)])
    audio.chunks(2).map(sample => concat([sample, sample, sample, sample])).join([])
  })

  with_season(numbered(episodes), () => {
    expect run_command("--rate 16000 --channels 2 --min-seconds 2 1 2 3") == printed("""
      Episode 1: 1
        intro    0:01.152 to  0:04.224  theme 1, in 3 episodes
      Episode 2: 2
        intro    0:01.280 to  0:04.352  theme 1, in 3 episodes
      Episode 3: 3
        intro    0:01.408 to  0:04.480  theme 1, in 3 episodes

      """)
  })
}
