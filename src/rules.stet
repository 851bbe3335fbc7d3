// What the user asks of a marker.
pub type MinEpisodes = Int where it >= 2

pub data Rules {
  min_episodes: MinEpisodes,  // This counts the marker's own episode.
  min_ticks: Int,
} where min_ticks >= 1

// Sound recurs if it's in this many episodes. A one-time recap is in two, counting its source.
pub fn Rules.recurring_episodes(self) -> Int { max(@min_episodes, 3) }
