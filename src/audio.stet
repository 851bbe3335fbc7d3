// Turns raw audio of any rate and channel count into the one form that's analyzed.
part proofs/audio

import cpu/simd512

// The analysis only looks below 3 kHz, so this many samples a second are enough.
pub const sample_rate = 8000

// Raw audio doesn't say what it is, so these limits are there to catch a mistyped option.
pub type Rate = Int where sample_rate <= it <= 384_000
pub type Channels = Int where 1 <= it <= 8

// Signed 16-bit little-endian samples, with the channels interleaved.
pub data Format { rate: Rate, channels: Channels }

// A frame is one sample from each channel.
pub fn Format.frame_bytes(self) -> Size { 2 * @channels }

pub fn Format.second_bytes(self) -> Size { @rate * @frame_bytes() }

// How many samples this much audio decodes to
pub fn Format.sample_count(self, bytes: Size) -> Size {
  bytes / @frame_bytes() * sample_rate / @rate
}

fn Format.scale(self) -> F32 { 1.0 / F32(32_768 * @rate * @channels) }

// The audio's nth signed 16-bit number
pub spec fn number_at(bytes: [u8], n: Int) -> Int {
  opaque

  claim -32_768 <= result <= 32_767

  if n < 0 or 2 * n + 2 > bytes.size { return 0 }
  value = bytes[2 * n] + 256 * bytes[2 * n + 1]
  if value < 32_768 { value } else { value - 65_536 }
}

pub spec fn total_of(bytes: [u8], from: Int, count: Int) -> Int {
  if count <= 0 {
    0
  } else {
    total_of(bytes, from, count - 1) + number_at(bytes, from + count - 1)
  }
}

// Each frame is cut into 8,000 slivers. This adds up all the channels of `count` of those.
pub spec fn area_of(bytes: [u8], channels: Int, from: Int, count: Int) -> Int {
  if count <= 0 { return 0 }
  area_of(bytes, channels, from, count - 1)
    + total_of(bytes, (from + count - 1) / 8000 * channels, channels)
}

pub spec fn mean_of(area: Int, format: Format) -> F32 {
  opaque
  F32(Int.of(area) else 0) * (1.0 / F32(32_768 * format.rate * format.channels))
}

// The plain version: a sample is the mean of the `rate` slivers that it covers.
pub spec fn plain_sample(bytes: [u8], format: Format, index: Int) -> F32 {
  mean_of(area_of(bytes, format.channels, index * format.rate, format.rate), format)
}

// Decodes audio in whole seconds. A second is a whole number of samples both before and after, so
// the times of a long episode don't drift.
pub type Decoder {
  pub readonly format: Format,
  running_totals: List<Int>,  // Item i is the sum of all of a second's samples before frame i.
}
  claim (@running_totals.first() else 0) == 0

pub fn Decoder.new(format: Format) -> Decoder { Decoder { format, running_totals: [] } }

// Makes mono samples from -1 to 1, at `sample_rate`. Each is the mean of the input over its time.
// Only the last piece of an episode may end partway through a second.
pub fn Decoder.decode(edit self, bytes: [u8], edit samples: [F32]) {
  require samples.size == @format.sample_count(bytes.size)
  claim @format == old @format
  claim every i, sample in samples { identical(sample, plain_sample(bytes, @format, i)) }

  var done = decode_whole_frames(@format, bytes, edit samples)
  while done < samples.size {
    // Each second starts on a whole frame.
    invariant done == samples.size or done * @format.rate % sample_rate == 0
    invariant every i in 0..done { identical(samples[i], plain_sample(bytes, @format, i)) }

    rest = bytes[done * @format.rate / sample_rate * @format.frame_bytes()..]
    count = min(samples.size - done, sample_rate)
    second = rest.first_items(@format.second_bytes())
    proof second_has_its_samples(bytes, @format, done, count, second)
    @decode_second(second, edit samples[done..done + count])
    done += count
  }
}

const lanes = 16
type Totals = [i32; lanes]

// In the usual formats, a sample is the mean of a few whole frames, and vector code can add those
// up. Returns how many samples it has made, which is all but the last few, or else none.
simd fn decode_whole_frames(format: Format, bytes: [u8], edit samples: [F32]) -> Size {
  claim result <= samples.size and result * format.rate % sample_rate == 0
  claim every i in 0..result { identical(samples[i], plain_sample(bytes, format, i)) }

  simd512.enable()
  if format.rate % sample_rate != 0 { return 0 }

  scale = format.scale()
  terms = format.rate / sample_rate * format.channels
  done: Size = match terms {
    1 => decode_sums(bytes, 1, scale, edit samples)
    2 => decode_sums(bytes, 2, scale, edit samples)
    4 => decode_sums(bytes, 4, scale, edit samples)
    6 => decode_sums(bytes, 6, scale, edit samples)
    12 => decode_sums(bytes, 12, scale, edit samples)
    else => 0
  }

  prove every i in 0..done { identical(samples[i], plain_sample(bytes, format, i)) } by {
    whole_frames_make_a_sample(bytes, format, i)
  }

  done
}

// Each sample is made from `terms` numbers.
inline fn decode_sums(bytes: [u8], terms: Size, scale: F32, edit samples: [F32]) -> Size {
  require terms is 1 | 2 | 4 | 6 | 12
  claim result <= samples.size
  claim every i in 0..result { identical(samples[i], scaled_total(bytes, terms, i, scale)) }

  piece_bytes = 2 * terms * lanes
  for n in 0..samples.size / lanes {
    piece = bytes[n * piece_bytes..][..piece_bytes]
    totals = sums_of(piece, terms)
    prove every k in 0..lanes { totals[k] == total_of(bytes, (n * lanes + k) * terms, terms) } by {
      total_of_part(bytes, n * terms * lanes, piece, k * terms, terms)
    }

    // A total is exact as a float, so this rounds only where `decode_second` does.
    for k in 0..lanes {
      samples[n * lanes + k] = F32(totals[k]) * F32(sample_rate) * scale
    }
  }

  samples.size / lanes * lanes
}

inline fn sums_of(piece: [u8], terms: Size) -> Totals {
  require terms is 1 | 2 | 4 | 6 | 12
  claim are_totals(result, piece, 0, terms)

  match terms {
    1 => singles(piece)
    2 => sums_of_2(piece, 0)
    4 => sums_of_4(piece, 0)
    6 => add_threes(sums_of_2(piece, 0), sums_of_2(piece, 64), sums_of_2(piece, 128))
    else => add_threes(sums_of_4(piece, 0), sums_of_4(piece, 128), sums_of_4(piece, 256))
  }
}

inline fn singles(bytes: [u8]) -> Totals {
  require 2 * lanes <= bytes.size
  claim are_totals(result, bytes, 0, 1)

  var totals = [i32(0); lanes]
  for k in 0..lanes { totals[k] = i16.wrap(bytes.load_le16(2 * k)) }
  totals
}

inline fn sums_of_2(bytes: [u8], at: Size) -> Totals {
  require at + 4 * lanes <= bytes.size
  claim if at % 2 == 0 { are_totals(result, bytes, at / 2, 2) }

  var terms = [i16(0); 2 * lanes], totals = [i32(0); lanes]
  for k in 0..2 * lanes { terms[k] = i16.wrap(bytes.load_le16(at + 2 * k)) }
  for k in 0..lanes { totals[k] = i32(terms[2 * k]) + i32(terms[2 * k + 1]) }
  totals
}

inline fn sums_of_4(bytes: [u8], at: Size) -> Totals {
  claim if at % 2 == 0 { are_totals(result, bytes, at / 2, 4) }

  (a, b) = (sums_of_2(bytes, at), sums_of_2(bytes, at + 4 * lanes))
  var totals = [i32(0); lanes]
  for k in 0..lanes {
    totals[k] = if k < 8 { a[2 * k] + a[2 * k + 1] } else { b[2 * k - 16] + b[2 * k - 15] }
  }

  totals
}

inline fn add_threes(a: Totals, b: Totals, c: Totals) -> Totals {
  spec all = a + b + c
  claim every k in 0..lanes { result[k] == all[3 * k] + all[3 * k + 1] + all[3 * k + 2] }

  var terms = [i32(0); 3 * lanes], totals = [i32(0); lanes]
  for k in 0..lanes { terms[k] = a[k] }
  for k in 0..lanes { terms[lanes + k] = b[k] }
  for k in 0..lanes { terms[2 * lanes + k] = c[k] }
  for k in 0..lanes {
    totals[k] = terms[3 * k] + terms[3 * k + 1] + terms[3 * k + 2]
  }

  totals
}

// Decodes any format.
fn Decoder.decode_second(edit self, second: [u8], edit samples: [F32]) {
  proved require samples.size * @format.rate <= second.size / (2 * @format.channels) * sample_rate
  claim @format == old @format
  claim every i, sample in samples { identical(sample, plain_sample(second, @format, i)) }

  rate = @format.rate
  frames = second.size / @format.frame_bytes()
  @running_totals.grow_to(frames + 2, 0)
  edit totals = @running_totals[..frames + 2]
  match @format.channels {
    1 => add_up(second, 1, edit totals[1..frames + 1])
    2 => add_up(second, 2, edit totals[1..frames + 1])
    else => add_up(second, @format.channels, edit totals[1..frames + 1])
  }

  totals[frames + 1] = totals[frames]  // The last sample may end exactly where the input does.

  prove every frame in 0..frames + 1 {
    totals[frame] == total_of(second, 0, frame * @format.channels)
  }

  scale = @format.scale()
  var area_before = 0
  for i in 0..samples.size {
    invariant area_before == area_of(second, @format.channels, 0, i * rate)
    invariant every done in 0..i {
      identical(samples[done], plain_sample(second, @format, done))
    }

    // A sample can end partway through a frame, which then counts in proportion.
    end = (i + 1) * rate
    frame = end / sample_rate
    area = totals[frame] * sample_rate + (totals[frame + 1] - totals[frame]) * (end % sample_rate)
    prove end <= frames * sample_rate
    proof area_follows_totals(second, @format.channels, end)
    proof areas_add_up(second, @format.channels, 0, i * rate, rate)
    prove area == area_of(second, @format.channels, 0, end)
    samples[i] = F32(area - area_before) * scale
    area_before = area
  }
}

// This is inlined so that mono and stereo each get a loop with a constant channel count.
inline fn add_up(bytes: [u8], channels: Channels, edit totals: [Int]) {
  require totals.size * channels * 2 <= bytes.size
  claim every frame, total in totals { total == total_of(bytes, 0, (frame + 1) * channels) }

  var total = 0
  for frame in 0..totals.size {
    for channel in 0..channels {
      invariant total == total_of(bytes, 0, frame * channels + channel)

      total += i16.wrap(bytes.load_le16(2 * (frame * channels + channel)))
    }

    totals[frame] = total
  }
}
