import ./rules { usual }

// A season with no copies or cuts, where just this file has matches
pub fn with_matches(
  file: Size,
  found: [Match],
  file_count: Size,
  prints: [List<Fingerprint>] = [],
) -> Comparison {
  Comparison {
    prints,
    originals: List.filled(file_count, none),
    matches: List.filled_by(file_count, it => if it == file { copy found } else { [] }),
    cuts: Cuts(file_count, []),
    rules: usual,
  }
}
