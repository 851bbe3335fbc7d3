// Writes out what was found. Times are exact, since rounding could move a marker into the story.
import printf
import ./fingerprint { tick_ms }
import ./season { Episode }
import ./span { Span }

pub fn as_text(names: [Text], episodes: [Episode]) -> Text {
  require names.size == episodes.size

  var text = ""
  for index, episode in episodes {
    text.add("Episode {index + 1}: {printf.replace_control_chars(names[index])}\n")
    if episode.copy_of is some(original) {
      text.add("  a copy of episode {original + 1}, so it isn't counted\n")
    }

    for change in episode.changes {
      text.add("  the {change.kind.name} theme changes here, from {change.from} to {change.to}\n")
    }

    for recap in episode.recaps {
      sources = recap.sources.map(source => "{source + 1}").join(", ")
      noun = if recap.sources.size == 1 { "episode" } else { "episodes" }
      text.add(row("recap", recap.span, "from {noun} {sources}, not skipped"))
    }

    for skip in episode.skips {
      detail = "theme {skip.theme}, in {skip.marker.others.size + 1} episodes"
      text.add(row(skip.marker.kind.name, skip.marker.span, detail))
    }

    if episode.skips.is_empty() { text.add("  no markers\n") }
  }

  text
}

fn row(label: Str, span: Span, detail: Str) -> Text {
  "  {label.pad_end(7)} {clock(span.start).pad_start(9)} to {clock(span.end).pad_start(9)}  {detail}\n"
}

fn clock(ticks: Size) -> Text {
  ms = ticks * tick_ms
  "{ms / 60_000}:{(ms / 1000 % 60).zero_pad(2)}.{(ms % 1000).zero_pad(3)}"
}

expect clock(0) == "0:00.000"
expect clock(938) == "1:00.032"
expect clock(112_499) == "119:59.936"
