// What an episode's skip files are called, and what they hold. As in the report, times are exact.
import ./fingerprint { tick_ms }
import ./matches { Kind }
import ./themes { Skip }

pub table Format | suffix: Str {
  edl            | ".edl"
  chapters       | ".chapters.txt"
}

pub data SkipFile {
  name: Text,
  contents: Text?,  // Is none if the episode has no markers, and so should have no file.
}

pub fn SkipFile.new(format: Format, episode_name: Str, skips: [Skip]) -> SkipFile {
  name = "{stem(episode_name)}{format.suffix}"
  if skips.is_empty() { return SkipFile { name, contents: none } }

  contents = match format {
    :edl => edl(skips)
    :chapters => chapter_list(chapters(skips))
  }

  SkipFile { name, contents }
}

// The name without its folders or its last extension
fn stem(path: Str) -> Str {
  name = path.cut_last('/').1 else path
  (before, _) = name.cut_last('.')
  if before.is_empty() { name } else { before }
}

// Finds two episodes that would have the same skip files, on a disk that ignores case.
pub fn find_clash(episode_names: [Text]) -> (Size, Size)? {
  stems = episode_names.map(name => stem(name).lower_ascii())
  for second in 0..stems.size {
    for first in 0..second {
      if stems[first] == stems[second] { return (first, second) }
    }
  }

  none
}

// The 3 marks a commercial break, which a player skips once and lets you seek back into.
fn edl(skips: [Skip]) -> Text {
  var text = ""
  for skip in skips {
    text.add("{seconds(skip.marker.span.start)}\t{seconds(skip.marker.span.end)}\t3\n")
  }

  text
}

fn seconds(ticks: Size) -> Text {
  ms = ticks * tick_ms
  "{ms / 1000}.{(ms % 1000).zero_pad(3)}"
}

// A chapter lasts until the next one starts. It's story if it has no kind.
data Chapter { start: Size, kind: Kind? }

fn chapters(skips: [Skip]) -> List<Chapter> {
  var found = List<Chapter>(), story_start: Size = 0
  for skip in skips {
    span = skip.marker.span
    if story_start != span.start { found.push(Chapter { start: story_start, kind: none }) }
    found.push(Chapter { start: span.start, kind: skip.marker.kind })
    story_start = span.end
  }

  found.push(Chapter { start: story_start, kind: none })
  found
}

fn chapter_list(all: [Chapter]) -> Text {
  var text = ""
  for index, chapter in all {
    key = "CHAPTER{(index + 1).zero_pad(2)}"
    text.add("{key}={clock(chapter.start)}\n{key}NAME={title(chapter.kind)}\n")
  }

  text
}

table title(kind: Kind?) -> Str {
  none           => "Story"
  some(:intro)   => "Intro"
  some(:credits) => "Credits"
}

fn clock(ticks: Size) -> Text {
  ms = ticks * tick_ms
  (hours, minutes) = (ms / 3_600_000, ms / 60_000 % 60)
  "{hours.zero_pad(2)}:{minutes.zero_pad(2)}:{(ms / 1000 % 60).zero_pad(2)}.{(ms % 1000).zero_pad(3)}"
}
