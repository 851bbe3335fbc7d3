// Theme numbers, theme changes and recaps.
import server/scenarios
import ../main { numbered, printed, run, with_season }
import ./noise { noise, quiet, with_pauses }

test "a theme with its middle cut out keeps its number" with scenarios {
  full = noise(1, 190)
  short = full[..1024 * 70] + full[1024 * 120..]
  with_full = [0, 1, 2].map(n => noise(10 + n, 8 + 4 * n) + full + noise(20 + n, 70))
  with_short = [0, 1, 2].map(n => noise(30 + n, 10 + 4 * n) + short + noise(40 + n, 56))
  with_season(numbered(with_full + with_short), () => {
    expect run("--min-seconds 4 1 2 3 4 5 6") == printed("""
      Episode 1: 1
        intro    0:01.344 to  0:11.840  theme 1, in 3 episodes
      Episode 2: 2
        intro    0:01.600 to  0:12.096  theme 1, in 3 episodes
      Episode 3: 3
        intro    0:01.856 to  0:12.352  theme 1, in 3 episodes
      Episode 4: 4
        intro    0:01.472 to  0:08.832  theme 1, in 3 episodes
      Episode 5: 5
        intro    0:01.728 to  0:09.088  theme 1, in 3 episodes
      Episode 6: 6
        intro    0:01.984 to  0:09.344  theme 1, in 3 episodes

      """)
  })
}

test "a theme change is reported though longer narration opens every episode" with scenarios {
  gaps = [14, 16, 18, 15, 17, 19]
  episodes = List.filled_by(6, n => {
    noise(1, 120) + noise(10 + n, gaps[n]) + noise(2 + n / 3, 95) + noise(20 + n, 80) + quiet(80)
  })

  with_season(numbered(episodes), () => {
    expect run("--min-seconds 2 1 2 3 4 5 6") == printed("""
      Episode 1: 1
        intro    0:00.896 to  0:06.848  theme 1, in 6 episodes
      Episode 2: 2
        intro    0:00.896 to  0:06.784  theme 1, in 6 episodes
        intro    0:09.600 to  0:13.952  theme 2, in 3 episodes
      Episode 3: 3
        intro    0:00.896 to  0:06.848  theme 1, in 6 episodes
        intro    0:09.728 to  0:14.080  theme 2, in 3 episodes
      Episode 4: 4
        the intro theme changes here, from 2 to 3
        intro    0:00.896 to  0:06.784  theme 1, in 6 episodes
      Episode 5: 5
        intro    0:00.896 to  0:06.848  theme 1, in 6 episodes
        intro    0:09.664 to  0:14.080  theme 3, in 3 episodes
      Episode 6: 6
        intro    0:00.896 to  0:06.784  theme 1, in 6 episodes
        intro    0:09.728 to  0:14.208  theme 3, in 3 episodes

      """)
  })
}

test "a scene that was previewed after the credits isn't a recap" with scenarios {
  (credits, scene) = (noise(1, 80), noise(2, 60))
  first = with_pauses([noise(3, 160), credits, scene])
  second = with_pauses([noise(4, 6), scene, noise(5, 60), credits, noise(6, 4)])
  with_season([("v1", first), ("v2", second)], () => {
    expect run("--min-seconds 2 --min-episodes 2 v1 v2") == printed("""
      Episode 1: v1
        credits  0:11.264 to  0:15.872  theme 1, in 2 episodes
      Episode 2: v2
        credits  0:10.624 to  0:15.232  theme 1, in 2 episodes

      """)
  })
}
