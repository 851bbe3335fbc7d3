// Writes out what was found. Times are exact, since rounding could move a marker into the story.
import printf
import ./changes { Change }
import ./fingerprint { tick_ms }
import ./leftovers { Pruned }
import ./markers { Marker }
import ./recaps { Recap }
import ./season { Episode }
import ./skip_folder { Outcome }
import ./span { Span }
import ./themes { Themed }

spec fn time_text(ms: Int) -> [u8] {
  signed_decimal(ms / 60_000)
    + ":"
    + zero_padded(ms / 1000 % 60, 2)
    + "."
    + zero_padded(ms % 1000, 3)
}

spec fn row_text(label: [u8], span: Span, detail: [u8]) -> [u8] {
  opaque
  (start, end) = (time_text(64 * span.start), time_text(64 * span.end))
  "  "
    + label.pad_end(7, ' ')
    + " "
    + start.pad_start(9, ' ')
    + " to "
    + end.pad_start(9, ' ')
    + "  "
    + detail
    + "\n"
}

spec fn marker_line(skip: Themed) -> [u8] {
  Marker { kind, span, others } = skip.marker
  row_text(kind.name, span, "theme {skip.theme}, in {others.size + 1} episodes")
}

spec fn marker_lines(skips: [Themed]) -> [u8] {
  if skips.is_empty() { "  no markers\n" } else { skips.flat_map(it => marker_line(it)) }
}

spec fn listing(headings: [List<u8>], episodes: [Episode]) -> [u8] {
  require headings.size <= episodes.size

  last = headings.last() else return []
  listing(headings[..headings.size - 1], episodes)
    + last
    + marker_lines(episodes[headings.size - 1].skips)
}

spec fn is_heading(text: [u8], index: Size, name: Text, episode: Episode) -> Bool {
  text == heading(index, name, episode.copy_of, episode.changes, episode.recaps)
}

// Under each episode's heading are just its own markers, at their exact times.
pub spec fn lists_markers(output: [u8], names: [Text], episodes: [Episode]) -> Bool {
  names.size == episodes.size and any headings: List<List<u8>> {
    headings.size == episodes.size
      and output == listing(headings, episodes)
      and every i, text in headings { is_heading(text, i, names[i], episodes[i]) }
  }
}

pub fn as_text(names: [Text], episodes: [Episode]) -> Text {
  require names.size == episodes.size
  claim lists_markers(result, names, episodes)

  var text = ""
  spec var headings: List<List<u8>> = []
  for index, episode in episodes {
    invariant headings.size == index and text == listing(headings, episodes)
    invariant every i in 0..index { is_heading(headings[i], i, names[i], episodes[i]) }

    top = heading(index, names[index], episode.copy_of, episode.changes, episode.recaps)
    text.add(top)
    text.add(marker_rows(episode.skips))
    spec headings = headings + [top.bytes]
  }

  text
}

// These lines follow the report. It takes each episode's outcomes, if skip files were asked for,
// and the leftovers', if pruning was.
pub fn action_lines(outcomes: List<List<Outcome>>?, pruned: Pruned?) -> Text {
  claim if outcomes is none { result.is_empty() }

  by_episode = outcomes else return ""
  var text = ""
  for own in by_episode { text.add(lines_for(own)) }

  if pruned is some(it) { text.add(lines_for(it.leftovers)) }
  text
}

fn lines_for(outcomes: [Outcome]) -> Text {
  var text = ""
  for outcome in outcomes {
    action = outcome.action else continue
    text.add("{action.name} {printf.replace_control_chars(outcome.name)}\n")
  }

  text
}

// All that's said about an episode, apart from its markers
fn heading(index: Size, name: Str, copy_of: Size?, changes: [Change], recaps: [Recap]) -> Text {
  var text = "Episode {index + 1}: {printf.replace_control_chars(name)}\n"
  if copy_of is some(original) {
    text.add("  a copy of episode {original + 1}, so it isn't counted\n")
  }

  for change in changes {
    text.add("  the {change.kind.name} theme changes here, from {change.from} to {change.to}\n")
  }

  for recap in recaps {
    sources = recap.sources.map(source => "{source + 1}").join(", ")
    noun = if recap.sources.size == 1 { "episode" } else { "episodes" }
    text.add(row("recap", recap.span, "from {noun} {sources}, not skipped"))
  }

  text
}

fn marker_rows(skips: [Themed]) -> Text {
  claim result == marker_lines(skips)

  if skips.is_empty() { return "  no markers\n" }

  var text = ""
  for skip in skips { text.add(marker_row(skip)) }

  text
}

fn marker_row(skip: Themed) -> Text {
  claim result == marker_line(skip)

  detail = "theme {skip.theme}, in {skip.marker.others.size + 1} episodes"
  row(skip.marker.kind.name, skip.marker.span, detail)
}

fn row(label: Str, span: Span, detail: Str) -> Text {
  claim result == row_text(label, span, detail)

  "  {label.pad_end(7)} {clock(span.start).pad_start(9)} to {clock(span.end).pad_start(9)}  {detail}\n"
}

fn clock(ticks: Size) -> Text {
  claim result == time_text(64 * ticks)

  ms = ticks * tick_ms
  "{ms / 60_000}:{(ms / 1000 % 60).zero_pad(2)}.{(ms % 1000).zero_pad(3)}"
}

expect clock(0) == "0:00.000"
expect clock(938) == "1:00.032"
expect clock(112_499) == "119:59.936"
