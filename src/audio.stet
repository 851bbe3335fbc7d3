// Turns raw audio of any rate and channel count into the one form that's analyzed.
import cpu/simd512

// The analysis only looks below 3 kHz, so this many samples a second are enough.
pub const sample_rate = 8000

// Raw audio doesn't say what it is, so these limits are there to catch a mistyped option.
pub type Rate = Int where sample_rate <= it <= 384_000
pub type Channels = Int where 1 <= it <= 8

// Signed 16-bit little-endian samples, with the channels interleaved.
pub data Format { rate: Rate, channels: Channels }

// A frame is one sample from each channel.
pub fn Format.frame_bytes(self) -> Size { 2 * @channels }

pub fn Format.second_bytes(self) -> Size { @rate * @frame_bytes() }

// How many samples this much audio decodes to
pub fn Format.sample_count(self, bytes: Size) -> Size {
  bytes / @frame_bytes() * sample_rate / @rate
}

fn Format.scale(self) -> F32 { 1.0 / F32(32_768 * @rate * @channels) }

// Decodes audio in whole seconds. A second is a whole number of samples both before and after, so
// the times of a long episode don't drift.
pub type Decoder {
  format: Format,
  running_totals: List<Int>,  // Item i is the sum of all of a second's samples before frame i.
}

pub fn Decoder.new(format: Format) -> Decoder { Decoder { format, running_totals: [] } }

// Makes mono samples from -1 to 1, at `sample_rate`. Each is the mean of the input over its time.
// Only the last piece of an episode may end partway through a second.
pub fn Decoder.decode(edit self, bytes: [u8], edit samples: [F32]) {
  require samples.size == @format.sample_count(bytes.size)

  var done = decode_whole_frames(@format, bytes, edit samples)
  while done < samples.size {
    rest = bytes[done * @format.rate / sample_rate * @format.frame_bytes()..]
    count = min(samples.size - done, sample_rate)
    @decode_second(rest.first_items(@format.second_bytes()), edit samples[done..done + count])
    done += count
  }
}

const lanes = 16
type Totals = [i32; lanes]

// In the usual formats, a sample is the mean of a few whole frames, and vector code can add those
// up. Returns how many samples it has made, which is all but the last few, or else none.
simd fn decode_whole_frames(format: Format, bytes: [u8], edit samples: [F32]) -> Size {
  simd512.enable()
  if format.rate % sample_rate != 0 { return 0 }

  scale = format.scale()
  match format.rate / sample_rate * format.channels {
    1 => decode_sums(bytes, 1, scale, edit samples, piece => singles(piece))
    2 => decode_sums(bytes, 2, scale, edit samples, piece => sums_of_2(piece, 0))
    4 => decode_sums(bytes, 4, scale, edit samples, piece => sums_of_4(piece, 0))
    6 => decode_sums(bytes, 6, scale, edit samples, piece => {
      add_threes(sums_of_2(piece, 0), sums_of_2(piece, 64), sums_of_2(piece, 128))
    })
    12 => decode_sums(bytes, 12, scale, edit samples, piece => {
      add_threes(sums_of_4(piece, 0), sums_of_4(piece, 128), sums_of_4(piece, 256))
    })
    else => 0
  }
}

// `totals_of` takes the input for a vector of samples, and adds up each one's `terms` numbers.
inline fn decode_sums(
  bytes: [u8],
  terms: Size,
  scale: F32,
  edit samples: [F32],
  totals_of: fn([u8]) -> Totals,
) -> Size {
  piece_bytes = 2 * terms * lanes
  for n in 0..samples.size / lanes {
    totals = totals_of(bytes[n * piece_bytes..][..piece_bytes])

    // A total is exact as a float, so this rounds only where `decode_second` does.
    for k in 0..lanes {
      samples[n * lanes + k] = F32(totals[k]) * F32(sample_rate) * scale
    }
  }

  samples.size / lanes * lanes
}

inline fn singles(bytes: [u8]) -> Totals {
  require 2 * lanes <= bytes.size

  var totals = [i32(0); lanes]
  for k in 0..lanes { totals[k] = i16.wrap(bytes.load_le16(2 * k)) }
  totals
}

inline fn sums_of_2(bytes: [u8], at: Size) -> Totals {
  require at + 4 * lanes <= bytes.size

  var terms = [i16(0); 2 * lanes], totals = [i32(0); lanes]
  for k in 0..2 * lanes { terms[k] = i16.wrap(bytes.load_le16(at + 2 * k)) }
  for k in 0..lanes { totals[k] = i32(terms[2 * k]) + i32(terms[2 * k + 1]) }
  totals
}

inline fn sums_of_4(bytes: [u8], at: Size) -> Totals {
  (a, b) = (sums_of_2(bytes, at), sums_of_2(bytes, at + 4 * lanes))
  var totals = [i32(0); lanes]
  for k in 0..lanes {
    totals[k] = if k < 8 { a[2 * k] + a[2 * k + 1] } else { b[2 * k - 16] + b[2 * k - 15] }
  }

  totals
}

inline fn add_threes(a: Totals, b: Totals, c: Totals) -> Totals {
  var terms = [i32(0); 3 * lanes], totals = [i32(0); lanes]
  for k in 0..lanes { terms[k] = a[k] }
  for k in 0..lanes { terms[lanes + k] = b[k] }
  for k in 0..lanes { terms[2 * lanes + k] = c[k] }
  for k in 0..lanes {
    totals[k] = terms[3 * k] + terms[3 * k + 1] + terms[3 * k + 2]
  }

  totals
}

// Decodes any format.
fn Decoder.decode_second(edit self, second: [u8], edit samples: [F32]) {
  rate = @format.rate
  frames = second.size / @format.frame_bytes()
  @running_totals.grow_to(frames + 2, 0)
  edit totals = @running_totals[..frames + 2]
  match @format.channels {
    1 => add_up(second, 1, edit totals[1..frames + 1])
    2 => add_up(second, 2, edit totals[1..frames + 1])
    else => add_up(second, @format.channels, edit totals[1..frames + 1])
  }

  totals[frames + 1] = totals[frames]  // The last sample may end exactly where the input does.

  scale = @format.scale()
  var area_before = 0
  for i, edit sample in samples {
    // A sample can end partway through a frame, which then counts in proportion.
    end = (i + 1) * rate
    frame = end / sample_rate
    area = totals[frame] * sample_rate + (totals[frame + 1] - totals[frame]) * (end % sample_rate)
    sample = F32(area - area_before) * scale
    area_before = area
  }
}

// This is inlined so that mono and stereo each get a loop with a constant channel count.
inline fn add_up(bytes: [u8], channels: Channels, edit totals: [Int]) {
  require totals.size * channels * 2 <= bytes.size

  var total = 0
  for frame in 0..totals.size {
    for channel in 0..channels {
      total += i16.wrap(bytes.load_le16(2 * (frame * channels + channel)))
    }

    totals[frame] = total
  }
}
