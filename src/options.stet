// The command line. The comments on Options and its fields are what --help prints.
import cli
import ./audio
import ./fingerprint { tick_ms }
import ./rules { MinEpisodes, Rules }
import ./skip_files

// Finds the intros and credits that recur in a season, and prints skip markers for them. Give it
// each episode in order, as raw signed 16-bit little-endian audio.
pub data Options {
  episodes: Files,
  rate: audio.Rate,               // samples a second
  channels: audio.Channels,       // 1 for mono, 2 for stereo
  min_episodes: MinEpisodes = 3,  // only mark sound that's in this many episodes
  min_seconds: Seconds = 10,      // only write markers that are this long
  json: Bool,                     // print JSON instead of text
  names: cli.File?,               // name the episodes from this list, one to a line
  edl: cli.File?,                 // write each episode's NAME.edl in this folder
  chapters: cli.File?,            // write each episode's NAME.chapters.txt in this folder
  prune: Bool,                    // then remove other episodes' skip files there
  dry_run: Bool,                  // print what the run would, and change nothing
} where not prune or edl is not none or chapters is not none, "--prune needs --edl or --chapters"

pub Options is cli.Cli {
  episodes as "EPISODE"
  rate as "--rate HZ"
  names as "--names FILE"
  edl as "--edl FOLDER"
  chapters as "--chapters FOLDER"
}

type Files = List<cli.File> where it.size > 0
type Seconds = Int where 1 <= it <= 86_400

pub data Target { format: skip_files.Format, folder: cli.File }

// The formats that were asked for, in the order that they're reported
pub fn Options.targets(self) -> List<Target> {
  var targets = List<Target>()
  if @edl is some(folder) { targets.push(Target { format: :edl, folder }) }
  if @chapters is some(folder) { targets.push(Target { format: :chapters, folder }) }
  targets
}

pub fn Options.rules(self) -> Rules {
  claim result.min_episodes == @min_episodes
  claim 64 * (result.min_ticks - 1) < 1000 * @min_seconds <= 64 * result.min_ticks

  Rules { min_episodes: @min_episodes, min_ticks: (@min_seconds * 1000).ceil_div(tick_ms) }
}
