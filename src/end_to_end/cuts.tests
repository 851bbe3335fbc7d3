// Files that are copies or cuts of one episode.
import server/scenarios
import ../main { printed, raw, run, with_season }
import ../sounds { silence, speech }
import ./seasons { replay_season }

test "naming a file three times doesn't make it recur, even if it has silent pauses"
    with scenarios {
  sound = if each(false, true) {
    speech(1, 14) + silence(12) + speech(2, 14)
  } else {
    speech(1, 20)
  }

  with_season([("a", raw(sound))], () => {
    copy_report = "a\n  a copy of episode 1, so it isn't counted\n  no markers\n"
    expect run("a a a")
      == printed("Episode 1: a\n  no markers\nEpisode 2: {copy_report}Episode 3: {copy_report}")
  })
}

test "what two cuts of an episode share is no marker and no recap" with scenarios {
  with_season(replay_season(), () => {
    expect run("--min-seconds 2 e1 e1-cut e4") == printed("""
      Episode 1: e1
        no markers
      Episode 2: e1-cut
        no markers
      Episode 3: e4
        no markers

      """)
  })
}

test "two cuts each earn a marker, and elsewhere only the earlier counts" with scenarios {
  with_season(replay_season(), () => {
    expect run("--min-seconds 2 e1 e1-cut e2 e4") == printed("""
      Episode 1: e1
        intro    0:01.280 to  0:05.888  theme 1, in 3 episodes
      Episode 2: e1-cut
        intro    0:01.280 to  0:05.888  theme 1, in 3 episodes
      Episode 3: e2
        recap    0:01.280 to  0:04.608  from episode 1, not skipped
        intro    0:07.168 to  0:11.776  theme 1, in 3 episodes
      Episode 4: e4
        intro    0:01.664 to  0:06.272  theme 1, in 3 episodes

      """)
  })
}

test "a double episode is a cut of its halves, which still count as two" with scenarios {
  with_season(replay_season(), () => {
    expect run("--min-seconds 2 e1 e4 e2 e4+e2") == printed("""
      Episode 1: e1
        intro    0:01.280 to  0:05.888  theme 1, in 3 episodes
      Episode 2: e4
        intro    0:01.664 to  0:06.272  theme 1, in 3 episodes
      Episode 3: e2
        recap    0:01.280 to  0:04.608  from episode 1, not skipped
        intro    0:07.168 to  0:11.776  theme 1, in 3 episodes
      Episode 4: e4+e2
        no markers

      """)
  })
}
