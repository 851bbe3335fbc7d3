import ./markers { Marker }
import ./span { Span }

fn skip(kind: Kind, start: Size, end: Size) -> Themed {
  Themed { marker: Marker { kind, span: Span { start, end }, others: [1, 2] }, theme: 1 }
}

test "a skip file has its episode's name, without folders or the last extension" {
  (episode, expected) = each(
    ("tv/Show.E01.mkv", "Show.E01"),
    ("/a.b/c.d/pilot", "pilot"),
    ("tv/.pilot", ".pilot"),
    (".pilot.mkv", ".pilot"),
    ("pilot.", "pilot"),
    (`a\b.mkv`, `a\b`),
  )

  expect SkipFile(:edl, episode, []) == SkipFile { name: "{expected}.edl", contents: none }
  expect SkipFile(:chapters, episode, []).name == "{expected}.chapters.txt"
}

test "names clash if they differ only in folders, extensions or ASCII case" {
  expect find_clash(["a/pilot.E01.mkv", "b.mkv", "d/pilot.e01.mp4"]) == (0, 2)
  expect find_clash(["a", "a.1.mkv", "a.chapters.txt", "é", "É"]) is none
}

test "an EDL has a line for each marker" {
  expect SkipFile(:edl, "a", [skip(:intro, 0, 16), skip(:credits, 56_250, 62_501)]).contents
    == "0.000\t1.024\t3\n3600.000\t4000.064\t3\n"
}

test "story chapters fill the gaps, but none is empty" {
  skips = [skip(:intro, 0, 16), skip(:intro, 16, 1251), skip(:credits, 56_250, 62_501)]
  expect SkipFile(:chapters, "a", skips).contents == """
    CHAPTER01=00:00:00.000
    CHAPTER01NAME=Intro
    CHAPTER02=00:00:01.024
    CHAPTER02NAME=Intro
    CHAPTER03=00:01:20.064
    CHAPTER03NAME=Story
    CHAPTER04=01:00:00.000
    CHAPTER04NAME=Credits
    CHAPTER05=01:06:40.064
    CHAPTER05NAME=Story

    """
}

test "chapter numbers go on past 99" {
  skips = List.filled_by(50, n => skip(:intro, 2 * n + 1, 2 * n + 2))
  expect SkipFile(:chapters, "a", skips).contents is some(text)
    and text.starts_with("CHAPTER01=00:00:00.000\nCHAPTER01NAME=Story\n")
    and text.ends_with("\nCHAPTER101=00:00:06.400\nCHAPTER101NAME=Story\n")
}
