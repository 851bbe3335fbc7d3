// Removing the skip files that belong to no episode.
import system
import server/scenarios { CommandResult, main_host, read_file, write_file }
import ../main { disk, printed, run, with_season }
import ./seasons { both, new_credits_season, show, show_files, show_text }

const folders = "--edl tv --chapters tv"

fn run_as(videos: [Str], options: Str, episodes: Str = show_files) -> CommandResult {
  write_file("names", videos.map(video => "tv/{video}.mkv\n").join(""))
  run("--min-seconds 2 --names names {options} {episodes}")
}

fn both_lines(action: Str, videos: [Str]) -> Text {
  videos.map(video => "{action} {video}.edl\n{action} {video}.chapters.txt\n").join("")
}

fn unchanged_json(videos: [Str], endings: [Str], listed: Str) -> Text {
  files = videos.map(video => {
    endings.map(ending => "\{\"name\":\"{video}{ending}\",\"action\":\"unchanged\"}").join(",")
  })

  `{"episodes":[{"number":1,"file":"tv/`
    + videos[0]
    + `.mkv","markers":[`
    + `{"kind":"intro","start_ms":1280,"end_ms":6144,"theme":1,"also_in":[2,3]},`
    + `{"kind":"credits","start_ms":19072,"end_ms":22016,"theme":1,"also_in":[2,3]}],`
    + `"recaps":[],"theme_changes":[],"skip_files":[`
    + files[0]
    + "]},"
    + `{"number":2,"file":"tv/`
    + videos[1]
    + `.mkv","markers":[`
    + `{"kind":"intro","start_ms":4608,"end_ms":9472,"theme":1,"also_in":[1,3]},`
    + `{"kind":"credits","start_ms":19840,"end_ms":22784,"theme":1,"also_in":[1,3]}],`
    + `"recaps":[{"start_ms":896,"end_ms":3328,"sources":[1]}],`
    + `"theme_changes":[],"skip_files":[`
    + files[1]
    + "]},"
    + `{"number":3,"file":"tv/`
    + videos[2]
    + `.mkv","markers":[`
    + `{"kind":"intro","start_ms":1664,"end_ms":6528,"theme":1,"also_in":[1,2]},`
    + `{"kind":"credits","start_ms":14976,"end_ms":17920,"theme":1,"also_in":[1,2]}],`
    + `"recaps":[],"theme_changes":[],"skip_files":[`
    + files[2]
    + "]},"
    + `{"number":4,"file":"tv/`
    + videos[3]
    + `.mkv","markers":[],`
    + `"recaps":[],"theme_changes":[],"skip_files":[]}],"leftovers":[`
    + listed
    + "]}\n"
}

test "--prune clears away the skip files of videos that were renamed" with scenarios {
  set_time_limit(120s)
  first: [Str] = ["Show.E01", "Show.E02.TBA", "Show.E03.TBA", "Show.E04"]
  titled: [Str] = ["Show.E01", "Show.E02.Fog", "Show.E03.Rain", "Show.E04"]
  again: [Str] = ["show.e01", "Show.E02.Fog", "Show.E03.Storm", "Show.E04"]
  others = ["Show.E02.TBA.mkv", "Show.E02.TBA.srt", "notes.txt", "Show.E02.TBA.edl.bak"]
  with_season(show(), () => {
    for name in others { write_file("tv/{name}", name) }
    expect run_as(first, "{folders} --prune")
      == printed(show_text(first) + both_lines("wrote", first[..3]))

    retitled =
      show_text(titled) + both_lines("unchanged", titled[..1]) + both_lines("wrote", titled[1..3])
    expect run_as(titled, "{folders} --prune --dry-run") == printed(
      retitled
        + "removed Show.E02.TBA.chapters.txt\nremoved Show.E02.TBA.edl\n"
        + "removed Show.E03.TBA.chapters.txt\nremoved Show.E03.TBA.edl\n"
    )

    expect run_as(titled, folders) == printed(retitled)
    expect run_as(titled, "--edl tv --prune --json") == printed(
      unchanged_json(
        titled,
        [".edl"],
        `{"name":"Show.E02.TBA.edl","action":"removed"},`
          + `{"name":"Show.E03.TBA.edl","action":"removed"}`,
      )
    )

    refused = run_as(titled, "--prune")
    expect refused.exit_code == 2 and refused.stdout == "" and refused.stderr.contains("--prune")

    expect run_as(again, "{folders} --prune") == printed(
      show_text(again)
        + both_lines("wrote", again[..1])
        + both_lines("unchanged", again[1..2])
        + both_lines("wrote", again[2..3])
        + "removed Show.E02.TBA.chapters.txt\nremoved Show.E03.Rain.chapters.txt\n"
        + "removed Show.E03.Rain.edl\nremoved Show.E03.TBA.chapters.txt\n"
    )

    expect run_as(again, "{folders} --prune --json")
      == printed(unchanged_json(again, [".edl", ".chapters.txt"], ""))

    short = run_as(["Show.E01", "Show.E03.Storm"], "--chapters tv --prune", "e1.raw e3.raw")
    expect short.exit_code == 0 and short.stdout == """
      Episode 1: tv/Show.E01.mkv
        no markers
      Episode 2: tv/Show.E03.Storm.mkv
        no markers
      removed Show.E01.chapters.txt
      removed Show.E03.Storm.chapters.txt
      removed Show.E02.Fog.chapters.txt

      """

    for name in others { expect read_file("tv/{name}") == name }
    for name in ["show.e01.chapters.txt", "Show.E01.edl", "Show.E02.Fog.edl"] {
      expect read_file("tv/{name}") is not none
    }
  })
}

test "a refused or dry run prunes nothing, and an edited leftover is kept" with scenarios {
  with_season(show(), () => {
    expect run("--min-seconds 2 {both} {show_files}").exit_code == 0
    write_file("tv/Show.E02.edl", "4.000\t9.472\t3\n")
    before = disk()
    for arguments in [
      "tiny missing",
      "tiny ./tiny",
      "--chapters nowhere tiny",
      "--names names tiny",
    ] {
      expect run("--prune --edl tv {arguments}").exit_code == 2
    }

    expect run("--prune --edl tv --dry-run --json tiny").stdout.ends_with(
      `"leftovers":[{"name":"Show.E01.edl","action":"removed"},`
        + `{"name":"Show.E02.edl","action":"kept"},{"name":"Show.E03.edl","action":"removed"}]}`
        + "\n"
    )
    expect disk() == before

    result = run("--prune --edl tv tiny")
    expect result.exit_code == 0
      and result.stdout
        == "Episode 1: tiny\n  no markers\n"
          + "removed Show.E01.edl\nkept Show.E02.edl\nremoved Show.E03.edl\n"
    expect read_file("tv/Show.E02.edl") == "4.000\t9.472\t3\n"
  })
}

test "leftovers are sorted by their bytes, across both folders" with scenarios {
  not_utf8 = system.decode_file_name([0x80])
  with_season([], () => {
    for name in ["é", "a\nb", "Z", not_utf8] { write_file("one/{name}.edl", "") }
    for name in ["two/b.chapters.txt", "two/c.edl", "one/d.chapters.txt"] { write_file(name, "") }
    expect run("--prune --edl one --chapters two tiny").stdout.lines()[2..] == [
      "kept Z.edl",
      "kept a\u{fffd}b.edl",
      "kept b.chapters.txt",
      "kept \u{fffd}.edl",
      "kept é.edl",
    ]
  })
}

test "a leftover that can't be removed is named, and the rest are done" with scenarios {
  option = each("--dry-run", "")
  with_season(show(), () => {
    expect run("--min-seconds 2 --names names --edl tv {show_files}").exit_code == 0
    main_host().edit_disk(disk => disk.denied.push("tv/Show.E02.edl"))
    result = run("--min-episodes 2 --prune --edl tv {option} tiny e4.raw")
    expect result.exit_code == 3
    expect result.stderr.lines() is [line] and line.contains("Show.E02.edl")
    expect result.stdout.ends_with("  no markers\nremoved Show.E01.edl\nremoved Show.E03.edl\n")
  })
}

test "an edited leftover and another tool's file still hold what they did" with scenarios {
  (edited, others) = ("1.500\t5.000\t3\n", "1.000\t2.000\t3\n")
  with_season(new_credits_season(), () => {
    write_file("tv/other.edl", others)
    expect run("--min-seconds 2 --edl tv s1 s2 s3 s4 s5 s6").exit_code == 0

    write_file("tv/s2.edl", edited)
    expect run("--min-seconds 2 --edl tv --prune s4 s5 s6") == printed("""
      Episode 1: s4
        intro    0:01.408 to  0:04.736  theme 1, in 3 episodes
        credits  0:11.264 to  0:14.464  theme 1, in 3 episodes
      Episode 2: s5
        intro    0:01.664 to  0:04.992  theme 1, in 3 episodes
        credits  0:11.776 to  0:14.976  theme 1, in 3 episodes
      Episode 3: s6
        intro    0:01.920 to  0:05.248  theme 1, in 3 episodes
        credits  0:12.288 to  0:15.488  theme 1, in 3 episodes
      unchanged s4.edl
      unchanged s5.edl
      unchanged s6.edl
      kept other.edl
      removed s1.edl
      kept s2.edl
      removed s3.edl

      """)

    expect read_file("tv/s2.edl") == edited and read_file("tv/other.edl") == others
  })
}

test "a folder's own problem fails the run, and is named before any leftover's" with scenarios {
  is_one_denied = each(false, true)
  with_season(show(), () => {
    expect run("--min-seconds 2 --names names --edl tv {show_files}").exit_code == 0
    main_host().edit_disk(disk => {
      disk.max_file_size = 1  // So the ledger can't be saved.
      if is_one_denied { disk.denied.push("tv/Show.E02.edl") }
    })

    result = run("--min-episodes 2 --prune --edl tv tiny e4.raw")
    problems = result.stderr.lines()
    expect result.exit_code == 3 and result.stdout.ends_with("removed Show.E03.edl\n")
    expect problems.size == 1 + Int(is_one_denied) and problems[0].contains("can't remember")
  })
}
