import ./prints { damaged, drifting, material, noisy }
import ./sounds

fn find_shared(first: [Fingerprint], second: [Fingerprint]) -> List<Shared> {
  episodes: List<List<Fingerprint>> = [copy first, copy second]
  shared = find_shared_with(Index(episodes), 1)[0]
  expect shared == find_runs(first, second, plain_stretches(first, second))
  shared
}

// Measures each block in turn at every position, and follows those that are close.
fn plain_stretches(first: [Fingerprint], second: [Fingerprint]) -> List<Stretch> {
  var stretches = List<Stretch>(), followed = List.filled(first.size + second.size, 0)
  for start in 0..first.size - 15 by 16 {
    sounding = first[start..start + 16].count(moment => moment != blank)
    if sounding < 8 { continue }

    for at in 0..second.size - 15 {
      var bits = 0
      for i in 0..16 { bits += (first[start + i] ^ second[at + i]).count_ones() }

      diagonal = Diagonal { first, second, shift: at - start }
      edit followed_to = followed[first.size + diagonal.shift]
      if bits > 7 * sounding or start < followed_to { continue }

      back = diagonal.reach(start - 1, -1, start - max(followed_to, -diagonal.shift))
      ahead = diagonal.reach(start, 1, min(first.size - start, second.size - at))
      followed_to = start + ahead.size
      if back.size + ahead.size >= 48 {
        span = Span { start: start - back.size, end: followed_to }
        stretches.push(Stretch { shift: diagonal.shift, span, score: back.score + ahead.score })
      }
    }
  }

  stretches
}

test "each earlier episode gets the plain version's runs, even of rough loops" (
  seed: u16,
  loop_size: u8,
  roughness: u8,
) {
  tune = drifting(seed, 1 + Int(loop_size), 5)
  episodes = List.filled_by(3, number => {
    played = List.filled_by(150 + 70 * number, i => tune[i % tune.size])
    drifting(seed + 1 + number, 41 * number, 5) + noisy(number, played, F64(roughness) / 1500.0)
  })

  for earlier, shared in find_shared_with(Index(episodes), 2) {
    (first, second) = (episodes[earlier], episodes[2])
    expect shared == find_runs(first, second, plain_stretches(first, second))
  }
}

// What a run of this many moments should give, once its ends are trimmed.
fn expected(first: Int, second: Int, size: Int) -> Shared {
  Shared {
    first: Span { start: first + 14, end: first + size - 4 },
    second: Span { start: second + 14, end: second + size - 4 },
  }
}

fn blanks(size: Int) -> List<Fingerprint> { List.filled(size, blank) }

test "a run is found wherever it is" (before: (u8, u8), after: (u8, u8), extra: u8, bits: u8) {
  theme = material(1, 48 + Int(extra))

  // The stories differ in every bit beside the theme, so that its edges are beyond doubt.
  (head, tail) = (material(2, 256), material(3, 256))
  first = head[256 - Int(before.0)..] + theme + tail[..after.0]
  second = damaged(head[256 - Int(before.1)..], 32)
    + damaged(theme, bits % 7)
    + damaged(tail[..after.1], 32)

  expect find_shared(first, second) == [expected(before.0, before.1, theme.size)]
}

test "unrelated, empty and silent episodes share nothing" {
  expect find_shared(material(1, 1000), material(2, 1000)).is_empty()
  expect find_shared([], material(2, 100)).is_empty()
  expect find_shared(material(2, 100), []).is_empty()
  expect find_shared(blanks(500), blanks(500)).is_empty()
}

test "a run that's too short or too rough isn't a match" {
  expect find_shared(material(1, 47), material(1, 47)).is_empty()
  expect find_shared(material(1, 500), damaged(material(1, 500), 7)).is_empty()
}

test "a second of story between two shared parts splits them" {
  (a, b) = (material(1, 100), material(2, 100))
  expect find_shared(a + material(3, 16) + b, a + material(4, 16) + b)
    == [expected(0, 0, 100), expected(116, 116, 100)]
}

test "a pause in a theme is bridged, but not a silent scene, and silence isn't added to its ends" {
  (a, b) = (material(1, 100), material(2, 100))
  paused = blanks(50) + a + blanks(30) + b + blanks(50)
  expect find_shared(paused, paused) == [expected(50, 50, 230)]

  parted = a + blanks(40) + b
  expect find_shared(parted, parted) == [expected(0, 0, 100), expected(140, 140, 100)]
}

test "the part of a theme that agrees less well is cut off" {
  theme = material(1, 300)
  expect find_shared(theme, damaged(theme[..100], 6) + theme[100..]) == [expected(100, 100, 200)]
}

test "a part is kept only if it's less than 4 bits worse than the best" {
  theme = material(1, 300)
  expect find_shared(theme, damaged(theme[..100], 3) + theme[100..]) == [expected(0, 0, 300)]
  expect find_shared(theme, damaged(theme[..100], 4) + theme[100..]) == [expected(100, 100, 200)]
}

test "a run goes on after gaining nothing for just under 8 seconds" {
  (a, hovering, b) = (material(1, 96), material(2, 124), material(3, 96))
  expect find_shared(a + hovering + b, damaged(a, 6) + damaged(hovering, 7) + damaged(b, 6))
    == [expected(0, 0, 316)]
}

test "a run ends where it gains nothing for long" {
  (a, hovering, b) = (material(1, 96), material(2, 160), material(3, 96))
  expect find_shared(a + hovering + b, damaged(a, 6) + damaged(hovering, 7) + damaged(b, 6))
    == [expected(0, 0, 96), expected(256, 256, 96)]
}

test "sound that's played twice is found twice" {
  theme = material(1, 64)
  expect find_shared(theme, theme + material(2, 30) + theme)
    == [expected(0, 0, 64), expected(0, 94, 64)]
}

fn listen(samples: [F32]) -> List<Fingerprint> {
  var fingerprinter = fingerprint.Fingerprinter()
  fingerprinter.add_with(samples.size, (edit room) => room.copy_from(samples))
  fingerprinter.finish()
}

// A tick is 512 samples, and a second is 8,000.
fn is_just_inside(found: Span, start: Int, end: Int) -> Bool {
  start <= found.start * 512 <= start + 12_000 and end - 12_000 <= found.end * 512 <= end
}

test "a match stays inside the music, whatever is beside it" (seed: u16, offset: u16, quiet: Bool) {
  theme = sounds.music(seed, 8)
  (a, b) = if quiet {
    (sounds.silence(3), sounds.silence(3))
  } else {
    (sounds.speech(seed + 100_000, 3), sounds.speech(seed + 200_000, 3))
  }

  start = 8000 + offset % 8000
  found =
    find_shared(listen(a[..8000] + theme + a[8000..]), listen(b[..start] + theme + b[start..]))
  expect found.any(
    it => is_just_inside(it.first, 8000, 72_000)
      and is_just_inside(it.second, start, start + 64_000)
  )
  expect found.all(it => 8000 <= it.first.start * 512 and it.first.end * 512 <= 72_000)
}

test "dialogue over the start of a theme isn't matched" {
  theme = sounds.music(each(1..4), 20)
  talk = sounds.mix(theme[..64_000], sounds.speech(9, 8).map(sample => 3.0 * sample))
  [found] = find_shared(listen(theme), listen(talk + theme[64_000..])) else panic("one match")
  expect is_just_inside(found.second, 60_000, 160_000)
}

// Some match has all of this part of the first episode, but for its edges.
fn covers(found: [Shared], start: Int, end: Int) -> Bool {
  found.any(it => it.first.start * 512 <= start + 12_000 and end - 12_000 <= it.first.end * 512)
}

test "both parts of a theme are matched when the pause between them differs by a few frames" {
  (a, b, pause) = (sounds.music(1, 10), sounds.music(2, 12), sounds.silence(1))
  longer = 2400 + each(333, 667, 1000)
  found = find_shared(listen(a + pause[..2400] + b), listen(a + pause[..longer] + b))
  expect covers(found, 0, a.size)
  expect covers(found, a.size + 2400, a.size + 2400 + b.size)
}

test "each part of a theme is matched, however the parts are spaced" (
  seed: u16,
  offset: u16,
  pauses: [(u16, u16); 2],
) {
  var first = sounds.speech(seed + 100_000, 1)
  var second = sounds.speech(seed + 200_000, 2)[..8000 + offset % 512].map(sample => sample)
  var starts = List<Int>()
  for number in 0..3 {
    starts.push(first.size)
    part = sounds.music(seed + number, 6)
    first.extend(part)
    second.extend(part)
    if pauses.get(number) is some((here, there)) {
      first.grow_by(here % 2500, 0.0)
      second.grow_by(there % 2500, 0.0)
    }
  }

  found = find_shared(listen(first), listen(second))
  for start in starts { expect covers(found, start, start + 48_000) }
}
