pub const usual = Rules { min_episodes: 3, min_ticks: 100 }
