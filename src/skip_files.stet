// What an episode's skip files are called, and what they hold. As in the report, times are exact.
import ./fingerprint { tick_ms }
import ./markers
import ./matches { Kind }
import ./themes { Themed }

pub table Format | suffix: Str {
  edl            | ".edl"
  chapters       | ".chapters.txt"
}

pub data SkipFile {
  name: Text,
  contents: Text?,  // Is none if the episode has no markers, and so should have no file.
}

// The text has the player skip just these markers.
pub spec fn skips_exactly(text: [u8], format: Format, skips: [Themed]) -> Bool {
  match format {
    :edl => text == skips.flat_map(skip => edl_line(skip))
    :chapters => any all: List<Chapter> {
      text == chapters_text(all) and are_chapters_of(all, skips)
    }
  }
}

pub fn SkipFile.new(format: Format, episode_name: Str, skips: [Themed]) -> SkipFile {
  claim result.name == file_name(format, episode_name)
  claim (result.contents is none) == skips.is_empty()
  claim if markers.are_apart(themes.markers_of(skips)) and result.contents is some(text) {
    skips_exactly(text, format, skips)
  }

  name = file_name(format, episode_name)
  if skips.is_empty() { return SkipFile { name, contents: none } }

  contents = match format {
    :edl => edl(skips)
    :chapters => chapter_list(chapters(skips))
  }

  SkipFile { name, contents }
}

pub fn file_name(format: Format, episode_name: Str) -> Text {
  "{stem(episode_name)}{format.suffix}"
}

// The name without its folders or its last extension
fn stem(path: Str) -> Str {
  name = path.cut_last('/').1 else path
  (before, _) = name.cut_last('.')
  if before.is_empty() { name } else { before }
}

// Finds two episodes that would have the same skip files, on a disk that ignores case.
pub fn find_clash(episode_names: [Text]) -> (Size, Size)? {
  stems = episode_names.map(name => stem(name).lower_ascii())
  for second in 0..stems.size {
    for first in 0..second {
      if stems[first] == stems[second] { return (first, second) }
    }
  }

  none
}

spec fn seconds_text(ms: Int) -> [u8] {
  signed_decimal(ms / 1000) + "." + zero_padded(ms % 1000, 3)
}

spec fn edl_line(skip: Themed) -> [u8] {
  span = skip.marker.span
  seconds_text(64 * span.start) + "\t" + seconds_text(64 * span.end) + "\t3\n"
}

// The 3 marks a commercial break, which a player skips once and lets you seek back into.
fn edl(skips: [Themed]) -> Text {
  claim result == skips.flat_map(skip => edl_line(skip))

  var text = ""
  for skip in skips {
    text.add("{seconds(skip.marker.span.start)}\t{seconds(skip.marker.span.end)}\t3\n")
  }

  text
}

fn seconds(ticks: Size) -> Text {
  claim result == seconds_text(64 * ticks)

  ms = ticks * tick_ms
  "{ms / 1000}.{(ms % 1000).zero_pad(3)}"
}

// A chapter lasts until the next one starts. It's story if it has no kind.
data Chapter { start: Size, kind: Kind? }

spec fn is_chapter_for(all: [Chapter], index: Int, skip: Themed) -> Bool {
  0 <= index < all.size - 1
    and all[index].kind == skip.marker.kind
    and all[index].start == skip.marker.span.start
    and all[index + 1].start == skip.marker.span.end
}

// The chapters are in order from zero. Each marker is just one of them, and all the rest are story.
spec fn are_chapters_of(all: [Chapter], skips: [Themed]) -> Bool {
  all.size > 0
    and all[0].start == 0
    and (every i in 1..all.size { all[i - 1].start < all[i].start })
    and (every skip in skips {
      any i in 0..all.size { is_chapter_for(all, i, skip) }
    })
    and every i in 0..all.size {
      all[i].kind is none or any skip in skips { is_chapter_for(all, i, skip) }
    }
}

fn chapters(skips: [Themed]) -> List<Chapter> {
  claim if markers.are_apart(themes.markers_of(skips)) { are_chapters_of(result, skips) }

  var found = List<Chapter>(), story_start: Size = 0
  for skip in skips {
    span = skip.marker.span
    if story_start != span.start { found.push(Chapter { start: story_start, kind: none }) }
    found.push(Chapter { start: span.start, kind: skip.marker.kind })
    story_start = span.end
  }

  found.push(Chapter { start: story_start, kind: none })
  found
}

spec fn clock_text(ms: Int) -> [u8] {
  zero_padded(ms / 3_600_000, 2)
    + ":"
    + zero_padded(ms / 60_000 % 60, 2)
    + ":"
    + zero_padded(ms / 1000 % 60, 2)
    + "."
    + zero_padded(ms % 1000, 3)
}

spec fn chapter_text(number: Int, chapter: Chapter) -> [u8] {
  key = "CHAPTER".bytes + zero_padded(number, 2)
  name = if chapter.kind is none {
    "Story"
  } else if chapter.kind == :intro {
    "Intro"
  } else {
    "Credits"
  }

  key + "=" + clock_text(64 * chapter.start) + "\n" + key + "NAME=" + name + "\n"
}

spec fn chapters_text(all: [Chapter]) -> [u8] {
  last = all.last() else return []
  chapters_text(all[..all.size - 1]) + chapter_text(all.size, last)
}

fn chapter_list(all: [Chapter]) -> Text {
  claim result == chapters_text(all)

  var text = ""
  for index, chapter in all {
    key = "CHAPTER{(index + 1).zero_pad(2)}"
    text.add("{key}={clock(chapter.start)}\n{key}NAME={title(chapter.kind)}\n")
  }

  text
}

table title(kind: Kind?) -> Str {
  none           => "Story"
  some(:intro)   => "Intro"
  some(:credits) => "Credits"
}

fn clock(ticks: Size) -> Text {
  claim result == clock_text(64 * ticks)

  ms = ticks * tick_ms
  (hours, minutes) = (ms / 3_600_000, ms / 60_000 % 60)
  "{hours.zero_pad(2)}:{minutes.zero_pad(2)}:{(ms / 1000 % 60).zero_pad(2)}.{(ms % 1000).zero_pad(3)}"
}
