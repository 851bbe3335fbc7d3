import ./report { sample }

test "the JSON has all that was found" {
  expect encode(["a", "b\n"], sample())
    == `{"episodes":[{"number":1,"file":"a",`
      + `"markers":[{"kind":"credits","start_ms":64000,"end_ms":128000,"theme":2,"also_in":[3,4]}],`
      + `"recaps":[{"start_ms":64,"end_ms":6400,"sources":[1,5]}],`
      + `"theme_changes":[{"kind":"credits","from":1,"to":2}]},`
      + `{"number":2,"file":"b\n","copy_of":1,"markers":[],"recaps":[],"theme_changes":[]}]}`
      + "\n"
}
