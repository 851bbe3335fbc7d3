// The report for programs to read. Episodes are numbered from 1, and times are in milliseconds.
import json { Json }
import ./fingerprint { tick_ms }
import ./matches { Kind }
import ./season

data Report is Json { episodes: List<Episode> }

data Episode {
  number: Int,
  file: Text,
  copy_of: Int?,
  markers: List<Marker>,
  recaps: List<Recap>,
  theme_changes: List<Change>,
}

data Marker { kind: Kind, start_ms: Int, end_ms: Int, theme: Int, also_in: List<Int> }
data Recap { start_ms: Int, end_ms: Int, sources: List<Int> }
data Change { kind: Kind, from: Int, to: Int }

pub fn encode(names: [Text], episodes: [season.Episode]) -> Text {
  require names.size == episodes.size

  described = List.filled_by(episodes.size, index => describe(index, names[index], episodes[index]))
  "{json.encode(Report { episodes: described })}\n"
}

fn describe(index: Size, name: Str, episode: season.Episode) -> Episode {
  Episode {
    number: index + 1,
    file: name,
    copy_of: episode.copy_of.map(original => original + 1),
    markers: episode.skips.map(skip => Marker {
      kind: skip.marker.kind,
      start_ms: skip.marker.span.start * tick_ms,
      end_ms: skip.marker.span.end * tick_ms,
      theme: skip.theme,
      also_in: skip.marker.others.map(other => other + 1),
    }),
    recaps: episode.recaps.map(recap => Recap {
      start_ms: recap.span.start * tick_ms,
      end_ms: recap.span.end * tick_ms,
      sources: recap.sources.map(source => source + 1),
    }),
    theme_changes: episode.changes.map(it => Change { kind: it.kind, from: it.from, to: it.to }),
  }
}
