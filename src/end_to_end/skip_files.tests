// Writing, updating and removing the episodes' own skip files.
import server/scenarios { read_file, write_file }
import ../main { disk, printed, run, with_season }
import ./seasons { both, show, show_files, show_report, show_text, show_videos }

const second_chapters = """
  CHAPTER01=00:00:00.000
  CHAPTER01NAME=Story
  CHAPTER02=00:00:04.608
  CHAPTER02NAME=Intro
  CHAPTER03=00:00:09.472
  CHAPTER03NAME=Story
  CHAPTER04=00:00:19.840
  CHAPTER04NAME=Credits
  CHAPTER05=00:00:22.784
  CHAPTER05NAME=Story

  """

test "skip files follow the markers from run to run, and edits are kept" with scenarios {
  with_season(show(), () => {
    write_file("tv/Show.E01.edl", "1.280\t6.144\t3\n19.072\t22.016\t3\n")
    write_file("tv/Show.E02.chapters.txt", second_chapters)
    write_file("tv/Show.E03.edl", "1.000\t6.000\t3\n")
    expect run("--min-seconds 2 {both} {show_files}") == printed(
      show_text(show_videos) + """
        unchanged Show.E01.edl
        wrote Show.E01.chapters.txt
        wrote Show.E02.edl
        unchanged Show.E02.chapters.txt
        kept Show.E03.edl
        wrote Show.E03.chapters.txt

        """
    )

    expect read_file("tv/Show.E02.edl") == "4.608\t9.472\t3\n19.840\t22.784\t3\n"

    before = disk()
    expect run("--min-seconds 2 --min-episodes 4 {both} --dry-run {show_files}") == printed("""
      Episode 1: tv/Show.E01.mkv
        no markers
      Episode 2: tv/Show.E02.mkv
        recap    0:00.896 to  0:03.328  from episode 1, not skipped
        no markers
      Episode 3: tv/Show.E03.mkv
        no markers
      Episode 4: tv/Show.E04.mkv
        no markers
      removed Show.E01.edl
      removed Show.E01.chapters.txt
      removed Show.E02.edl
      removed Show.E02.chapters.txt
      kept Show.E03.edl
      removed Show.E03.chapters.txt

      """)

    expect disk() == before

    edited = (read_file("tv/Show.E01.chapters.txt") else "").replace("Intro", "Titles")
    write_file("tv/Show.E01.chapters.txt", edited)
    expect run("--min-seconds 4 {both} {show_files}") == printed("""
      Episode 1: tv/Show.E01.mkv
        intro    0:01.280 to  0:06.144  theme 1, in 3 episodes
      Episode 2: tv/Show.E02.mkv
        recap    0:00.896 to  0:03.328  from episode 1, not skipped
        intro    0:04.608 to  0:09.472  theme 1, in 3 episodes
      Episode 3: tv/Show.E03.mkv
        intro    0:01.664 to  0:06.528  theme 1, in 3 episodes
      Episode 4: tv/Show.E04.mkv
        no markers
      updated Show.E01.edl
      kept Show.E01.chapters.txt
      updated Show.E02.edl
      updated Show.E02.chapters.txt
      kept Show.E03.edl
      updated Show.E03.chapters.txt

      """)

    expect read_file("tv/Show.E02.edl") == "4.608\t9.472\t3\n"

    expect run("--min-seconds 2 --min-episodes 4 --names names --edl tv --json {show_files}")
      == printed(
        `{"episodes":[`
          + `{"number":1,"file":"tv/Show.E01.mkv","markers":[],"recaps":[],"theme_changes":[],`
          + `"skip_files":[{"name":"Show.E01.edl","action":"removed"}]},`
          + `{"number":2,"file":"tv/Show.E02.mkv","markers":[],`
          + `"recaps":[{"start_ms":896,"end_ms":3328,"sources":[1]}],"theme_changes":[],`
          + `"skip_files":[{"name":"Show.E02.edl","action":"removed"}]},`
          + `{"number":3,"file":"tv/Show.E03.mkv","markers":[],"recaps":[],"theme_changes":[],`
          + `"skip_files":[{"name":"Show.E03.edl","action":"kept"}]},`
          + `{"number":4,"file":"tv/Show.E04.mkv","markers":[],"recaps":[],"theme_changes":[],`
          + `"skip_files":[]}]}`
          + "\n"
      )

    expect read_file("tv/Show.E01.edl") is none and read_file("tv/Show.E02.edl") is none
    expect read_file("tv/Show.E03.edl") == "1.000\t6.000\t3\n"
    expect read_file("tv/Show.E01.chapters.txt") == edited
    expect read_file("tv/Show.E02.chapters.txt") is not none
  })
}

test "without --names, skip files are named for the audio, and a copy gets none" with scenarios {
  with_season(show(), () => {
    write_file("again.raw", read_file("e1.raw") else "")
    names: List<Text> = ["e1.raw", "./e2.raw", "e3.raw", "again.raw"]
    expect run("--min-seconds 2 --chapters tv {names.join(" ")}") == printed(
      show_report(names, note: "  a copy of episode 1, so it isn't counted\n")
        + "wrote e1.chapters.txt\nwrote e2.chapters.txt\nwrote e3.chapters.txt\n"
    )

    expect read_file("tv/e2.chapters.txt") == second_chapters
  })
}

test "a skip file that can't be written is named, and the rest are done" with scenarios {
  option = each("--dry-run", "")
  long = "x".repeat(250)  // This only leaves room for ".edl".
  with_season(show(), () => {
    write_file("names", "{long}\nb\tb\nc\nd\n")
    result = run("--min-seconds 2 {both} {option} {show_files}")
    expect result.exit_code == 3
    expect result.stderr.lines() is [line] and line.contains("{long}.chapters.txt")
    expect result.stdout.ends_with(
      "  no markers\nwrote {long}.edl\nwrote b\u{fffd}b.edl\nwrote b\u{fffd}b.chapters.txt\n"
        + "wrote c.edl\nwrote c.chapters.txt\n"
    )

    expect (read_file("tv/b\tb.edl") is none) == (option == "--dry-run")
  })
}
