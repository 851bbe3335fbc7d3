// Which files are cuts of one episode, so that they're only counted once. A double episode is a cut
// of two that aren't cuts of each other, so the files can't just be put in groups.
import ./matches { Match, Pair, max_drift }

pub type Cuts { by_file: List<List<Size>> }

// The two files are cuts of one episode.
pub spec fn Cuts.has(self, first: Int, second: Int) -> Bool {
  @by_file.get(second) is some(cuts) and any cut in cuts { cut == first }
}

// No file is a cut of one that's before it.
pub spec fn Cuts.are_distinct(self, files: [Size]) -> Bool {
  every second in files {
    every first in files { first >= second or not @has(first, second) }
  }
}

// Takes the pairs of files that are cuts of one episode.
pub fn Cuts.new(file_count: Size, pairs: [Pair]) -> Cuts {
  claim every pair in pairs { result.has(pair.first, pair.second) }

  var by_file = List.filled(file_count, List<Size>())
  for pair in pairs {
    by_file[pair.first].push(pair.second)
    by_file[pair.second].push(pair.first)
  }

  Cuts { by_file }
}

// The other cuts of this file's episode
pub fn Cuts.of(self, file: Size) -> [Size] { @by_file[file] }

pub fn Cuts.has_cut_among(self, file: Size, others: [Size]) -> Bool {
  @of(file).any(cut => others.has(cut))
}

// Keeps each file, unless it's a cut of one that was kept before it.
pub fn Cuts.distinct(self, files: [Size]) -> List<Size> {
  var kept = List<Size>()
  for file in files {
    if not @has_cut_among(file, kept) { kept.push(file) }
  }

  kept
}

// How many episodes these files are
pub fn Cuts.count(self, files: [Size]) -> Size { @distinct(files).size }

// Leaves out each match whose sound is in an earlier cut too, give or take its edges.
pub fn Cuts.without_repeats(self, take found: List<Match>) -> List<Match> {
  claim result.size <= (old found).size
  claim every it in result { (old found).has(it) }

  for file, cuts in @by_file {
    earlier = cuts.filter(cut => cut < file)
    if earlier.is_empty() { continue }

    // A loop can give thousands of matches, so each is made to end where the furthest so far does.
    var heard = found.filter(it => earlier.has(it.other)).map(it => it.here)
    heard.sort_by(span => span.start)
    for i in 1..heard.size { heard[i].end = max(heard[i].end, heard[i - 1].end) }

    found.retain(it => {
      if it.other != file { return true }
      begun = heard.partition_point(span => span.start <= it.here.start + max_drift)
      begun == 0 or heard[begun - 1].end < it.here.end - max_drift
    })
  }

  found
}
