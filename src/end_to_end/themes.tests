// Theme numbers, theme changes and recaps.
import server/scenarios { write_file }
import ../main { numbered, printed, run, with_season }
import ./noise { noise, quiet, with_pauses }
import ./seasons { new_credits_season }

test "a theme with its middle cut out keeps its number" with scenarios {
  full = noise(1, 190)
  short = full[..1024 * 70] + full[1024 * 120..]
  with_full = [0, 1, 2].map(n => noise(10 + n, 8 + 4 * n) + full + noise(20 + n, 70))
  with_short = [0, 1, 2].map(n => noise(30 + n, 10 + 4 * n) + short + noise(40 + n, 56))
  with_season(numbered(with_full + with_short), () => {
    expect run("--min-seconds 4 1 2 3 4 5 6") == printed("""
      Episode 1: 1
        intro    0:01.344 to  0:11.840  theme 1, in 3 episodes
      Episode 2: 2
        intro    0:01.600 to  0:12.096  theme 1, in 3 episodes
      Episode 3: 3
        intro    0:01.856 to  0:12.352  theme 1, in 3 episodes
      Episode 4: 4
        intro    0:01.472 to  0:08.832  theme 1, in 3 episodes
      Episode 5: 5
        intro    0:01.728 to  0:09.088  theme 1, in 3 episodes
      Episode 6: 6
        intro    0:01.984 to  0:09.344  theme 1, in 3 episodes

      """)
  })
}

test "a theme change is reported though longer narration opens every episode" with scenarios {
  gaps = [14, 16, 18, 15, 17, 19]
  episodes = List.filled_by(6, n => {
    noise(1, 120) + noise(10 + n, gaps[n]) + noise(2 + n / 3, 95) + noise(20 + n, 80) + quiet(80)
  })

  with_season(numbered(episodes), () => {
    expect run("--min-seconds 2 1 2 3 4 5 6") == printed("""
      Episode 1: 1
        intro    0:00.896 to  0:06.848  theme 1, in 6 episodes
      Episode 2: 2
        intro    0:00.896 to  0:06.784  theme 1, in 6 episodes
        intro    0:09.600 to  0:13.952  theme 2, in 3 episodes
      Episode 3: 3
        intro    0:00.896 to  0:06.848  theme 1, in 6 episodes
        intro    0:09.728 to  0:14.080  theme 2, in 3 episodes
      Episode 4: 4
        the intro theme changes here, from 2 to 3
        intro    0:00.896 to  0:06.784  theme 1, in 6 episodes
      Episode 5: 5
        intro    0:00.896 to  0:06.848  theme 1, in 6 episodes
        intro    0:09.664 to  0:14.080  theme 3, in 3 episodes
      Episode 6: 6
        intro    0:00.896 to  0:06.784  theme 1, in 6 episodes
        intro    0:09.728 to  0:14.208  theme 3, in 3 episodes

      """)
  })
}

test "a scene that was previewed after the credits isn't a recap" with scenarios {
  (credits, scene) = (noise(1, 80), noise(2, 60))
  first = with_pauses([noise(3, 160), credits, scene])
  second = with_pauses([noise(4, 6), scene, noise(5, 60), credits, noise(6, 4)])
  with_season([("v1", first), ("v2", second)], () => {
    expect run("--min-seconds 2 --min-episodes 2 v1 v2") == printed("""
      Episode 1: v1
        credits  0:11.264 to  0:15.872  theme 1, in 2 episodes
      Episode 2: v2
        credits  0:10.624 to  0:15.232  theme 1, in 2 episodes

      """)
  })
}

test "a change of credits and a recap of two episodes are reported" with scenarios {
  with_season(new_credits_season(), () => {
    write_file("tv/other.edl", "1.000\t2.000\t3\n")
    expect run("--min-seconds 2 --edl tv s1 s2 s3 s4 s5 s6") == printed("""
      Episode 1: s1
        intro    0:01.280 to  0:04.608  theme 1, in 6 episodes
        credits  0:17.536 to  0:20.608  theme 1, in 3 episodes
      Episode 2: s2
        intro    0:01.536 to  0:04.864  theme 1, in 6 episodes
        credits  0:18.048 to  0:21.120  theme 1, in 3 episodes
      Episode 3: s3
        recap    0:01.152 to  0:08.576  from episodes 1, 2, not skipped
        intro    0:09.856 to  0:13.184  theme 1, in 6 episodes
        credits  0:21.632 to  0:24.704  theme 1, in 3 episodes
      Episode 4: s4
        the credits theme changes here, from 1 to 2
        intro    0:01.408 to  0:04.736  theme 1, in 6 episodes
        credits  0:11.264 to  0:14.464  theme 2, in 3 episodes
      Episode 5: s5
        intro    0:01.664 to  0:04.992  theme 1, in 6 episodes
        credits  0:11.776 to  0:14.976  theme 2, in 3 episodes
      Episode 6: s6
        intro    0:01.920 to  0:05.248  theme 1, in 6 episodes
        credits  0:12.288 to  0:15.488  theme 2, in 3 episodes
      wrote s1.edl
      wrote s2.edl
      wrote s3.edl
      wrote s4.edl
      wrote s5.edl
      wrote s6.edl

      """)
  })
}

test "the JSON has the change and the recap too, and numbers them past a copy" with scenarios {
  with_season(new_credits_season(), () => {
    expect run("--min-seconds 2 --json s1 s2 s2 s3 s4 s5 s6") == printed(
      `{"episodes":[`
        + `{"number":1,"file":"s1","markers":[`
        + `{"kind":"intro","start_ms":1280,"end_ms":4608,"theme":1,"also_in":[2,4,5,6,7]},`
        + `{"kind":"credits","start_ms":17536,"end_ms":20608,"theme":1,"also_in":[2,4]}],`
        + `"recaps":[],"theme_changes":[]},`
        + `{"number":2,"file":"s2","markers":[`
        + `{"kind":"intro","start_ms":1536,"end_ms":4864,"theme":1,"also_in":[1,4,5,6,7]},`
        + `{"kind":"credits","start_ms":18048,"end_ms":21120,"theme":1,"also_in":[1,4]}],`
        + `"recaps":[],"theme_changes":[]},`
        + `{"number":3,"file":"s2","copy_of":2,"markers":[],"recaps":[],"theme_changes":[]},`
        + `{"number":4,"file":"s3","markers":[`
        + `{"kind":"intro","start_ms":9856,"end_ms":13184,"theme":1,"also_in":[1,2,5,6,7]},`
        + `{"kind":"credits","start_ms":21632,"end_ms":24704,"theme":1,"also_in":[1,2]}],`
        + `"recaps":[{"start_ms":1152,"end_ms":8576,"sources":[1,2]}],"theme_changes":[]},`
        + `{"number":5,"file":"s4","markers":[`
        + `{"kind":"intro","start_ms":1408,"end_ms":4736,"theme":1,"also_in":[1,2,4,6,7]},`
        + `{"kind":"credits","start_ms":11264,"end_ms":14464,"theme":2,"also_in":[6,7]}],`
        + `"recaps":[],"theme_changes":[{"kind":"credits","from":1,"to":2}]},`
        + `{"number":6,"file":"s5","markers":[`
        + `{"kind":"intro","start_ms":1664,"end_ms":4992,"theme":1,"also_in":[1,2,4,5,7]},`
        + `{"kind":"credits","start_ms":11776,"end_ms":14976,"theme":2,"also_in":[5,7]}],`
        + `"recaps":[],"theme_changes":[]},`
        + `{"number":7,"file":"s6","markers":[`
        + `{"kind":"intro","start_ms":1920,"end_ms":5248,"theme":1,"also_in":[1,2,4,5,6]},`
        + `{"kind":"credits","start_ms":12288,"end_ms":15488,"theme":2,"also_in":[5,6]}],`
        + `"recaps":[],"theme_changes":[]}]}`
        + "\n"
    )
  })
}
