// An episode with one of everything, and a copy of it
pub fn sample() -> List<Episode> {
  marker = Marker { kind: :credits, span: Span { start: 1000, end: 2000 }, others: [2, 3] }
  [
    Episode {
      copy_of: none,
      skips: [Themed { marker, theme: 2 }],
      recaps: [Recap { span: Span { start: 1, end: 100 }, sources: [0, 4] }],
      changes: [Change { episode: 0, kind: :credits, from: 1, to: 2 }],
    },
    Episode { copy_of: 0, skips: [], recaps: [], changes: [] },
  ]
}

test "the text has all that was found" {
  expect as_text(["a", "b"], sample()) == """
    Episode 1: a
      the credits theme changes here, from 1 to 2
      recap    0:00.064 to  0:06.400  from episodes 1, 5, not skipped
      credits  1:04.000 to  2:08.000  theme 2, in 3 episodes
    Episode 2: b
      a copy of episode 1, so it isn't counted
      no markers

    """
}
