import ./markers
import ./recaps
import ./report
import ./span { Span }
import ./themes

fn sample() -> List<season.Episode> {
  marker = markers.Marker { kind: :credits, span: Span { start: 1000, end: 2000 }, others: [2, 3] }
  [
    season.Episode {
      copy_of: none,
      skips: [themes.Skip { marker, theme: 2 }],
      recaps: [recaps.Recap { span: Span { start: 1, end: 100 }, sources: [0, 4] }],
      changes: [themes.Change { episode: 0, kind: :credits, from: 1, to: 2 }],
    },
    season.Episode { copy_of: 0, skips: [], recaps: [], changes: [] },
  ]
}

test "the JSON has all that was found" {
  expect encode(["a", "b\n"], sample())
    == `{"episodes":[{"number":1,"file":"a",`
      + `"markers":[{"kind":"credits","start_ms":64000,"end_ms":128000,"theme":2,"also_in":[3,4]}],`
      + `"recaps":[{"start_ms":64,"end_ms":6400,"sources":[1,5]}],`
      + `"theme_changes":[{"kind":"credits","from":1,"to":2}]},`
      + `{"number":2,"file":"b\n","copy_of":1,"markers":[],"recaps":[],"theme_changes":[]}]}`
      + "\n"
}

test "the text says the same" {
  expect report.as_text(["a", "b"], sample()) == """
    Episode 1: a
      the credits theme changes here, from 1 to 2
      recap    0:00.064 to  0:06.400  from episodes 1, 5, not skipped
      credits  1:04.000 to  2:08.000  theme 2, in 3 episodes
    Episode 2: b
      a copy of episode 1, so it isn't counted
      no markers

    """
}
