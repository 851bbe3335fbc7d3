// The seasons that tests of several subjects use.
import ../main { Season }
import ./noise { noise, with_pauses }

// e2 and e3 replay a scene that both e1 and pilot have. All but pilot have the theme.
pub fn replay_season() -> Season {
  (theme, scene) = (noise(1, 80), noise(2, 60))
  e1 = with_pauses([noise(3, 4), theme, scene, noise(4, 230)])
  e2 = with_pauses([noise(5, 4), scene, noise(6, 8), theme, noise(7, 110)])
  e4 = with_pauses([noise(11, 10), theme, noise(12, 90)])
  [
    ("e1", e1),
    ("e2", e2),
    ("e3", with_pauses([noise(8, 2), scene, noise(9, 14), theme, noise(10, 110)])),
    ("e4", e4),
    ("pilot", with_pauses([noise(13, 20), scene, noise(14, 90)])),
    ("e1-cut", copy e1[..1024 * 310]),
    ("e4+e2", e4 + e2),
  ]
}

// e1 to e3 have an intro and credits, and e2 recaps e1. Their videos are named in "names".
pub fn show() -> Season {
  (theme, credits, recap) = (noise(1, 84), noise(2, 54), noise(3, 56))
  e1 = with_pauses([noise(4, 4), theme, noise(5, 60), recap, noise(6, 30), credits, noise(7, 32)])
  names = List.filled_by(4, n => "tv/Show.E0{n + 1}.mkv\r\n").join("") + "\r\n"
  [
    ("e1.raw", e1),
    ("e2.raw", with_pauses([recap, theme, noise(8, 130), credits, noise(9, 8)])),
    ("e3.raw", with_pauses([noise(10, 10), theme, noise(11, 100), credits, noise(12, 8)])),
    ("e4.raw", noise(13, 60)),
    ("names", concat([names])),
    ("tv/Show.E01.mkv", concat(["video"])),
  ]
}

pub const show_videos: [Str] = ["Show.E01", "Show.E02", "Show.E03", "Show.E04"]
pub const show_files = "e1.raw e2.raw e3.raw e4.raw"
pub const both = "--names names --edl tv --chapters tv"

// The show's report, with these names for its episodes. The last may have a note.
pub fn show_report(names: [Text], note: Str = "") -> Text {
  """
    Episode 1: {names[0]}
      intro    0:01.280 to  0:06.144  theme 1, in 3 episodes
      credits  0:19.072 to  0:22.016  theme 1, in 3 episodes
    Episode 2: {names[1]}
      recap    0:00.896 to  0:03.328  from episode 1, not skipped
      intro    0:04.608 to  0:09.472  theme 1, in 3 episodes
      credits  0:19.840 to  0:22.784  theme 1, in 3 episodes
    Episode 3: {names[2]}
      intro    0:01.664 to  0:06.528  theme 1, in 3 episodes
      credits  0:14.976 to  0:17.920  theme 1, in 3 episodes
    Episode 4: {names[3]}
    {note}  no markers

    """
}

// The same, with the episodes named for these videos
pub fn show_text(videos: [Str]) -> Text { show_report(videos.map(video => "tv/{video}.mkv")) }

// s1 to s6 have one intro. The credits change at s4, and s3 recaps both of the episodes before it.
pub fn new_credits_season() -> Season {
  (theme, old_credits, new_credits) = (noise(1, 60), noise(2, 56), noise(3, 58))
  (first, second) = (noise(4, 56), noise(5, 56))
  episodes: List<List<List<u8>>> = [
    [noise(11, 4), theme, noise(21, 70), first, noise(31, 20), old_credits, noise(41, 4)],
    [noise(12, 8), theme, noise(22, 72), second, noise(32, 22), old_credits, noise(42, 4)],
    [noise(13, 2), first, second, theme, noise(23, 100), old_credits, noise(43, 4)],
    [noise(14, 6), theme, noise(24, 70), new_credits, noise(44, 4)],
    [noise(15, 10), theme, noise(25, 74), new_credits, noise(45, 4)],
    [noise(16, 14), theme, noise(26, 78), new_credits, noise(46, 4)],
  ]

  List.filled_by(episodes.size, index => ("s{index + 1}", with_pauses(episodes[index])))
}
