// The report for programs to read. Episodes are numbered from 1, and times are in milliseconds.
import json { Json }
import ./fingerprint { tick_ms }
import ./leftovers { Pruned }
import ./matches { Kind }
import ./season
import ./skip_folder { Action, Outcome }
import ./themes { Themed }

data Report is Json { episodes: List<Episode>, leftovers: List<SkipFile>? }

data Episode {
  number: Int,
  file: Text,
  copy_of: Int?,
  markers: List<Marker>,
  recaps: List<Recap>,
  theme_changes: List<Change>,
  skip_files: List<SkipFile>?,
}

data Marker { kind: Kind, start_ms: Int, end_ms: Int, theme: Int, also_in: List<Int> }
data Recap { start_ms: Int, end_ms: Int, sources: List<Int> }
data Change { kind: Kind, from: Int, to: Int }
data SkipFile { name: Text, action: Action }

spec fn is_marker_for(marker: Marker, skip: Themed) -> Bool {
  marker.kind == skip.marker.kind
    and marker.start_ms == 64 * skip.marker.span.start
    and marker.end_ms == 64 * skip.marker.span.end
    and marker.also_in.size == skip.marker.others.size
    and every i, number in marker.also_in { number == skip.marker.others[i] + 1 }
}

spec fn is_entry_for(entry: Episode, index: Int, name: [u8], episode: season.Episode) -> Bool {
  entry.number == index + 1
    and entry.file == name
    and (entry.copy_of else 0) == (episode.copy_of else -1) + 1
    and entry.markers.size == episode.skips.size
    and every i, marker in entry.markers { is_marker_for(marker, episode.skips[i]) }
}

// The output is a line of JSON that gives each file just its own markers, at their exact times.
pub spec fn lists_markers(output: [u8], names: [Text], episodes: [season.Episode]) -> Bool {
  names.size == episodes.size and output.last() == '\n' and any report: Report {
    json.spells(output[..output.size - 1], report)
      and report.episodes.size == episodes.size
      and every index, entry in report.episodes {
        is_entry_for(entry, index, names[index], episodes[index])
      }
  }
}

// It takes each episode's outcomes too, if skip files were asked for, and the leftovers', if
// pruning was.
pub fn encode(
  names: [Text],
  episodes: [season.Episode],
  outcomes: List<List<Outcome>>? = none,
  pruned: Pruned? = none,
) -> Text {
  require names.size == episodes.size
  claim lists_markers(result, names, episodes)

  described = List.filled_by(episodes.size, index => {
    describe(index, names[index], episodes[index], outcomes.map(all => actions(all[index])))
  })

  report = Report { episodes: described, leftovers: pruned.map(it => actions(it.leftovers)) }
  "{json.encode(report)}\n"
}

fn actions(outcomes: [Outcome]) -> List<SkipFile> {
  outcomes.filter_map(outcome => SkipFile { name: outcome.name, action: try outcome.action })
}

fn describe(
  index: Size,
  name: Str,
  episode: season.Episode,
  take skip_files: List<SkipFile>?,
) -> Episode {
  claim is_entry_for(result, index, name, episode)

  Episode {
    number: index + 1,
    file: name,
    copy_of: episode.copy_of.map(original => original + 1),
    markers: episode.skips.map(skip => Marker {
      kind: skip.marker.kind,
      start_ms: skip.marker.span.start * tick_ms,
      end_ms: skip.marker.span.end * tick_ms,
      theme: skip.theme,
      also_in: skip.marker.others.map(other => other + 1),
    }),
    recaps: episode.recaps.map(recap => Recap {
      start_ms: recap.span.start * tick_ms,
      end_ms: recap.span.end * tick_ms,
      sources: recap.sources.map(source => source + 1),
    }),
    theme_changes: episode.changes.map(it => Change { kind: it.kind, from: it.from, to: it.to }),
    skip_files,
  }
}
