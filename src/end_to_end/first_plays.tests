// Scenes that later episodes replay.
import server/scenarios
import ../main { numbered, printed, run, with_season }
import ./noise { noise, quiet, with_pauses }
import ./seasons { replay_season }

fn main_theme() -> List<u8> { noise(1, 110) }

fn replayed() -> List<u8> { noise(2, 70) }

// The nth episode that has just the theme
fn plain(n: Int) -> List<u8> { noise(10 + n, 6 + 4 * n) + main_theme() + noise(20 + n, 52) }

// The nth episode that cuts from the replayed scene to the theme
fn replay(n: Int) -> List<u8> {
  replayed() + main_theme() + noise(30 + n, 58 + 2 * n) + quiet(10)
}

// An episode where the scene first plays, right before the theme
fn joined() -> List<u8> {
  noise(3, 12) + replayed() + main_theme() + noise(4, 70) + quiet(10)
}

// The nth episode that replays the scene well before its theme, and goes on with this
fn replay_then(n: Int, rest: [u8]) -> List<u8> { replayed() + noise(40 + n, 10 + 4 * n) + rest }

// Three episodes that have nothing beside the theme. The first of them replays the scene.
fn bare_three() -> List<List<u8>> {
  [replayed() + noise(6, 16) + main_theme() + noise(7, 75) + quiet(20), plain(1), plain(2)]
}

test "a scene isn't skipped where it first plays, beside a commoner theme" with scenarios {
  with_season(replay_season(), () => {
    expect run("--min-seconds 2 e1 e2 e3 e4") == printed("""
      Episode 1: e1
        intro    0:01.280 to  0:05.888  theme 1, in 4 episodes
      Episode 2: e2
        intro    0:01.280 to  0:04.608  theme 2, in 3 episodes
        intro    0:07.168 to  0:11.776  theme 1, in 4 episodes
      Episode 3: e3
        intro    0:01.152 to  0:04.480  theme 2, in 3 episodes
        intro    0:07.424 to  0:12.032  theme 1, in 4 episodes
      Episode 4: e4
        intro    0:01.664 to  0:06.272  theme 1, in 4 episodes

      """)
  })
}

test "a scene isn't skipped where it first plays, beside a longer theme" with scenarios {
  with_season(replay_season(), () => {
    expect run("--min-seconds 2 e1 e2 e3") == printed("""
      Episode 1: e1
        intro    0:01.280 to  0:05.888  theme 1, in 3 episodes
      Episode 2: e2
        intro    0:01.280 to  0:04.608  theme 2, in 3 episodes
        intro    0:07.168 to  0:11.776  theme 1, in 3 episodes
      Episode 3: e3
        intro    0:01.152 to  0:04.480  theme 2, in 3 episodes
        intro    0:07.424 to  0:12.032  theme 1, in 3 episodes

      """)
  })
}

test "a scene isn't skipped in a pilot with no theme, and keeps its number" with scenarios {
  with_season(replay_season(), () => {
    expect run("--min-seconds 2 pilot e2 e3 e4") == printed("""
      Episode 1: pilot
        no markers
      Episode 2: e2
        intro    0:01.280 to  0:04.608  theme 1, in 3 episodes
        intro    0:07.168 to  0:11.776  theme 2, in 3 episodes
      Episode 3: e3
        intro    0:01.152 to  0:04.480  theme 1, in 3 episodes
        intro    0:07.424 to  0:12.032  theme 2, in 3 episodes
      Episode 4: e4
        intro    0:01.664 to  0:06.272  theme 2, in 3 episodes

      """)
  })
}

test "a scene isn't skipped where it first plays, if its replays run into the theme"
    with scenarios {
  first = noise(3, 8) + main_theme() + noise(4, 14) + replayed() + noise(5, 60) + quiet(115)
  season = numbered([first, replay(1), replay(2), replay(3), plain(1), plain(2)])
  with_season(season, () => {
    expect run("--min-seconds 2 1 2 3 4 5 6") == printed("""
      Episode 1: 1
        intro    0:01.344 to  0:06.720  theme 1, in 6 episodes
      Episode 2: 2
        intro    0:00.896 to  0:10.752  theme 1, in 3 episodes
      Episode 3: 3
        intro    0:00.896 to  0:10.688  theme 1, in 3 episodes
      Episode 4: 4
        intro    0:00.896 to  0:10.688  theme 1, in 3 episodes
      Episode 5: 5
        intro    0:01.472 to  0:06.848  theme 1, in 6 episodes
      Episode 6: 6
        intro    0:01.728 to  0:07.104  theme 1, in 6 episodes

      """)
  })
}

test "just the theme is marked where a scene first plays right before it" with scenarios {
  season = numbered([joined(), replay(1), replay(2), plain(1), plain(2), plain(3)])
  with_season(season, () => {
    expect run("--min-seconds 2 1 2 3 4 5 6") == printed("""
      Episode 1: 1
        intro    0:06.080 to  0:11.456  theme 1, in 6 episodes
      Episode 2: 2
        intro    0:00.896 to  0:10.752  theme 1, in 3 episodes
      Episode 3: 3
        intro    0:00.896 to  0:10.752  theme 1, in 3 episodes
      Episode 4: 4
        intro    0:01.472 to  0:06.848  theme 1, in 6 episodes
      Episode 5: 5
        intro    0:01.728 to  0:07.104  theme 1, in 6 episodes
      Episode 6: 6
        intro    0:01.984 to  0:07.360  theme 1, in 6 episodes

      """)
  })
}

test "a scene that first plays before the theme is protected in midseason too" with scenarios {
  season = numbered([plain(1), plain(2), plain(3), joined(), replay(1), replay(2)])
  with_season(season, () => {
    expect run("--min-seconds 2 1 2 3 4 5 6") == printed("""
      Episode 1: 1
        intro    0:01.472 to  0:06.848  theme 1, in 6 episodes
      Episode 2: 2
        intro    0:01.728 to  0:07.104  theme 1, in 6 episodes
      Episode 3: 3
        intro    0:01.984 to  0:07.360  theme 1, in 6 episodes
      Episode 4: 4
        intro    0:06.080 to  0:11.456  theme 1, in 6 episodes
      Episode 5: 5
        intro    0:00.896 to  0:10.752  theme 1, in 3 episodes
      Episode 6: 6
        intro    0:00.896 to  0:10.752  theme 1, in 3 episodes

      """)
  })
}

test "the theme outranks a scene, though some episodes have a jingle after it" with scenarios {
  jingle = noise(8, 84)
  first = noise(3, 8) + main_theme() + jingle + replayed() + noise(4, 80) + quiet(200)
  replays = [1, 2].map(n => {
    replay_then(n, main_theme() + jingle[..1024 * 70] + noise(30 + n, 90) + quiet(20))
  })

  season = numbered([first] + replays + bare_three())
  with_season(season, () => {
    expect run("--min-seconds 2 1 2 3 4 5 6") == printed("""
      Episode 1: 1
        intro    0:01.344 to  0:06.784  theme 1, in 6 episodes
      Episode 2: 2
        intro    0:00.896 to  0:03.648  theme 2, in 4 episodes
        intro    0:06.208 to  0:16.064  theme 1, in 3 episodes
      Episode 3: 3
        intro    0:00.896 to  0:03.712  theme 2, in 4 episodes
        intro    0:06.464 to  0:16.320  theme 1, in 3 episodes
      Episode 4: 4
        intro    0:00.896 to  0:03.648  theme 2, in 4 episodes
        intro    0:06.400 to  0:11.712  theme 1, in 6 episodes
      Episode 5: 5
        intro    0:01.472 to  0:06.848  theme 1, in 6 episodes
      Episode 6: 6
        intro    0:01.728 to  0:07.104  theme 1, in 6 episodes

      """)
  })
}

test "the theme outranks a scene and keeps its count, though some have pauses around it"
    with scenarios {
  paused = quiet(16) + main_theme() + quiet(16)
  first = noise(3, 8) + paused + noise(4, 14) + replayed() + noise(5, 60) + quiet(165)
  replays = [1, 2].map(n => replay_then(n, paused + noise(30 + n, 70) + quiet(40)))
  season = numbered([first] + replays + bare_three())
  with_season(season, () => {
    expect run("--min-seconds 2 1 2 3 4 5 6") == printed("""
      Episode 1: 1
        intro    0:02.368 to  0:07.808  theme 1, in 6 episodes
      Episode 2: 2
        intro    0:00.896 to  0:03.648  theme 2, in 4 episodes
        intro    0:07.232 to  0:12.672  theme 1, in 6 episodes
      Episode 3: 3
        intro    0:00.896 to  0:03.712  theme 2, in 4 episodes
        intro    0:07.488 to  0:12.928  theme 1, in 6 episodes
      Episode 4: 4
        intro    0:00.896 to  0:03.648  theme 2, in 4 episodes
        intro    0:06.336 to  0:11.712  theme 1, in 6 episodes
      Episode 5: 5
        intro    0:01.472 to  0:06.848  theme 1, in 6 episodes
      Episode 6: 6
        intro    0:01.728 to  0:07.104  theme 1, in 6 episodes

      """)
  })
}

test "a scene plays once if it's joined to a longer theme that's in just as many episodes"
    with scenarios {
  (scene, theme) = (noise(2, 56), noise(1, 76))
  season = numbered([
    with_pauses([noise(11, 4), scene, theme, noise(21, 70)]),
    with_pauses([noise(12, 8), scene, theme, noise(22, 72)]),
    with_pauses([noise(13, 12), scene, theme, noise(23, 74)]),
    with_pauses([noise(14, 2), scene, noise(15, 20), theme, noise(24, 120)]),
  ])

  with_season(season, () => {
    expect run("--min-seconds 2 1 2 3 4") == printed("""
      Episode 1: 1
        intro    0:05.632 to  0:09.984  theme 1, in 4 episodes
      Episode 2: 2
        intro    0:01.536 to  0:10.240  theme 1, in 3 episodes
      Episode 3: 3
        intro    0:01.792 to  0:10.496  theme 1, in 3 episodes
      Episode 4: 4
        intro    0:01.152 to  0:04.224  theme 1, in 4 episodes
        intro    0:07.552 to  0:11.904  theme 1, in 4 episodes

      """)
  })
}
