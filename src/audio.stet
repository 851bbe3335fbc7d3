// Turns raw audio of any rate and channel count into the one form that's analyzed.

// The analysis only looks below 3 kHz, so this many samples a second are enough.
pub const sample_rate = 8000

// Raw audio doesn't say what it is, so these limits are there to catch a mistyped option.
pub type Rate = Int where sample_rate <= it <= 384_000
pub type Channels = Int where 1 <= it <= 8

// Signed 16-bit little-endian samples, with the channels interleaved.
pub data Format { rate: Rate, channels: Channels }

// A frame is one sample from each channel.
pub fn Format.frame_bytes(self) -> Size { 2 * @channels }

pub fn Format.second_bytes(self) -> Size { @rate * @frame_bytes() }

// Decodes audio a second at a time. A second is a whole number of samples both before and after,
// so the times of a long episode don't drift.
pub type Decoder {
  format: Format,
  running_totals: List<Int>,  // Item i is the sum of all the samples before frame i.
}

pub fn Decoder.new(format: Format) -> Decoder {
  Decoder { format, running_totals: List.filled(format.rate + 2, 0) }
}

// Returns mono samples from -1 to 1, at `sample_rate`. Each is the mean of the input over its time.
// Only the last piece of an episode may be shorter than a second.
pub fn Decoder.decode(edit self, second: [u8]) -> List<F32> {
  require second.size <= @format.second_bytes()

  rate = @format.rate
  frames = second.size / @format.frame_bytes()
  edit totals = @running_totals[..frames + 2]
  match @format.channels {
    1 => add_up(second, 1, edit totals[1..frames + 1])
    2 => add_up(second, 2, edit totals[1..frames + 1])
    else => add_up(second, @format.channels, edit totals[1..frames + 1])
  }

  totals[frames + 1] = totals[frames]  // The last sample may end exactly where the input does.

  scale = 1.0 / F32(32_768 * rate * @format.channels)
  var samples = List.filled(frames * sample_rate / rate, F32(0)), area_before = 0
  for i, edit sample in samples {
    // A sample can end partway through a frame, which then counts in proportion.
    end = (i + 1) * rate
    frame = end / sample_rate
    area = totals[frame] * sample_rate + (totals[frame + 1] - totals[frame]) * (end % sample_rate)
    sample = F32(area - area_before) * scale
    area_before = area
  }

  samples
}

// This is inlined so that mono and stereo each get a loop with a constant channel count.
inline fn add_up(bytes: [u8], channels: Channels, edit totals: [Int]) {
  require totals.size * channels * 2 <= bytes.size

  var total = 0
  for frame in 0..totals.size {
    for channel in 0..channels {
      total += i16.wrap(bytes.load_le16(2 * (frame * channels + channel)))
    }

    totals[frame] = total
  }
}
