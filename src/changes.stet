// Notices where one theme gives way to another. There are two rules, tried in this order:
// - The main sound changes, when an episode lacks it and has another as its longest.
// - A sound changes beside one that stays, such as narration that opens every episode.
import ./cuts { Cuts }
import ./matches { Kind }
import ./themes { Themed }

// `from` is replaced by `to`, starting with this episode.
pub data Change { episode: Size, kind: Kind, from: Int, to: Int }

// Takes each episode's markers. An episode with none of this kind is passed over.
pub fn find(season: [List<Themed>], kind: Kind, cuts: Cuts) -> List<Change> {
  heard = Heard { by_episode: season.map(own => sounds_of(own, kind)), cuts }
  opening = heard.by_episode.filter_map(sounds => longest_of(sounds)).first() else return []

  var changes = List<Change>(), era = Era(opening)
  for episode, sounds in heard.by_episode {
    longest = longest_of(sounds) else continue
    if (era.main_change(longest, sounds, heard) else era.side_change(sounds, heard))
        is some((from, to)) {
      changes.push(Change { episode, kind, from: from.theme, to: to.theme })
      era = Era(longest)
    }

    if era.is_new_main(longest, sounds, heard) { era.main = longest }
    for sound in sounds { era.note(sound, episode) }
  }

  changes
}

// All that matters here of a marker
type Sound { theme: Int, ticks: Size }

fn sounds_of(themed: [Themed], kind: Kind) -> List<Sound> {
  themed
    .filter(it => it.marker.kind == kind)
    .map(it => Sound { theme: it.theme, ticks: it.marker.span.size() })
}

fn longest_of(sounds: [Sound]) -> Sound? { sounds.max_by(it => it.ticks) }

// A logo has a theme's number if the two run together elsewhere, so the length has to fit too.
fn Sound.is_among(self, sounds: [Sound]) -> Bool {
  sounds.any(it => it.theme == @theme and 2 * it.ticks > @ticks)
}

// What's been heard since the last change
type Era {
  // The theme that leads its episodes. Unlike its stint, it's only measured where it's the longest.
  main: Sound,
  stints: Map<Int, Stint>,  // By theme
}

// A theme's longest marker in an era, and its first and last episodes there
type Stint { sound: Sound, first: Size, last: Size }

fn Era.new(main: Sound) -> Era { Era { main, stints: Map() } }

fn Era.note(edit self, sound: Sound, episode: Size) {
  edit stint = @stints.get_or_insert(sound.theme, Stint { sound, first: episode, last: episode })
  stint.last = episode
  if sound.ticks > stint.sound.ticks { stint.sound = sound }
}

// With no change, the main sound gives way to a fuller version of itself. It also does to a longer
// theme, if it turns out to be that one's logo.
fn Era.is_new_main(self, longest: Sound, sounds: [Sound], heard: Heard) -> Bool {
  if longest.theme == @main.theme { return longest.ticks >= @main.ticks }
  @main.is_among(sounds) and heard.is_logo_of(@main, longest)
}

// The first rule. An episode that still has the main sound, or has only its logo, is no change.
fn Era.main_change(self, longest: Sound, sounds: [Sound], heard: Heard) -> (Sound, Sound)? {
  is_still_there = longest.theme == @main.theme or @main.is_among(sounds)
  if is_still_there or heard.is_logo_of(longest, @main) { none } else { (@main, longest) }
}

// The second rule. It finds a sound that this episode lacks, and the newer one that has its place.
// The one that was heard last is tried first, and then the longest.
fn Era.side_change(self, sounds: [Sound], heard: Heard) -> (Sound, Sound)? {
  if sounds.size < 2 { return none }

  ended = @stints.values().filter(stint => not stint.sound.is_among(sounds))
  for gone in ended.sorted_by(stint => (-stint.last, -stint.sound.ticks)) {
    others = sounds.filter(it => it.theme != gone.sound.theme)
    newer = others.filter(it => @is_newer(it, gone) and not heard.usually_together(it, gone.sound))
    come = longest_of(newer) else continue
    stays = longest_of(others.filter(it => not newer.has(it))) else continue

    // Anything shorter could be a logo.
    if 2 * min(gone.sound.ticks, come.ticks) >= stays.ticks { return (gone.sound, come) }
  }

  none
}

// In this era, the sound wasn't heard until after the other began.
fn Era.is_newer(self, sound: Sound, other: Stint) -> Bool {
  own = @stints.get(sound.theme) else return true
  own.first > other.first
}

// The whole season's sounds of one kind
type Heard { by_episode: List<List<Sound>>, cuts: read Cuts }

fn Heard.usually_together(self, sound: Sound, other: Sound) -> Bool {
  @is_usual(sound, other, sounds => other.is_among(sounds))
}

// A logo is heard with its theme. It also usually comes second to a longer marker, which a theme
// that shares one episode with another doesn't.
fn Heard.is_logo_of(self, logo: Sound, theme: Sound) -> Bool {
  @by_episode.any(sounds => logo.is_among(sounds) and theme.is_among(sounds))
    and @is_usual(logo, theme, sounds => longest_of(sounds)?.theme != logo.theme)
}

// Of the episodes that have this sound, those that pass are more than half as many as have the
// rarer of the two.
fn Heard.is_usual(self, sound: Sound, other: Sound, passes: fn([Sound]) -> Bool) -> Bool {
  (ours, theirs) = (@episodes_with(sound), @episodes_with(other))
  passing = ours.filter(episode => passes(@by_episode[episode]))
  2 * @cuts.count(passing) > min(@cuts.count(ours), @cuts.count(theirs))
}

fn Heard.episodes_with(self, sound: Sound) -> List<Size> {
  List.filled_by(@by_episode.size, it => Size(it)).filter(it => sound.is_among(@by_episode[it]))
}
