import random

fn raw(samples: [i16]) -> List<u8> {
  var bytes = List<u8>()
  for sample in samples { bytes.put_le16(u16.wrap(sample)) }
  bytes
}

fn decoded(samples: [i16], rate: Rate, channels: Channels) -> List<F32> {
  var decoder = Decoder(Format { rate, channels })
  decoder.decoded(raw(samples))
}

fn Decoder.decoded(edit self, bytes: [u8]) -> List<F32> {
  var samples = List.filled(@format.sample_count(bytes.size), F32(9))
  @decode(bytes, edit samples)
  samples
}

// Cuts each frame into `sample_rate` slivers, and takes the mean of every `rate` of those.
fn mean_over(samples: [i16], format: Format, index: Int) -> F64 {
  var total = 0
  for sliver in index * format.rate..(index + 1) * format.rate {
    for channel in 0..format.channels {
      total += samples[sliver / sample_rate * format.channels + channel]
    }
  }

  F64(total) / F64(format.rate * format.channels) / 32_768.0
}

test "each sample is the mean of the input over its time" {
  format = Format { rate: each(8000, 11_025, 44_100, 48_000), channels: each(1, 2, 6) }
  var rng = random.new(1), samples = List<i16>()
  for _ in 0..40 * format.channels { samples.push(i16.wrap(rng.next())) }

  result = decoded(samples, format.rate, format.channels)
  expect result.size == 40 * 8000 / format.rate
  for i, sample in result {
    expect (F64(sample) - mean_over(samples, format, i)).abs() < 1e-6
  }
}

// The same, but rounded at the very places where the decoder rounds
fn plain_samples(input: [i16], format: Format) -> List<F32> {
  (rate, channels) = (format.rate, format.channels)
  List.filled_by(input.size / channels * 8000 / rate, index => {
    (start, end) = (index * rate, (index + 1) * rate)
    var area = 0
    for frame in start / 8000..end.ceil_div(8000) {
      slivers = min(end, (frame + 1) * 8000) - max(start, frame * 8000)
      for channel in 0..channels { area += Int(input[frame * channels + channel]) * slivers }
    }

    F32(area) * (1.0 / F32(32_768 * rate * channels))
  })
}

test "vector code makes exactly the plain samples, and leaves none out" (
  seed: u16,
  frames: u8,
  is_loud: Bool,
) {
  format = Format { rate: each(8000, 16_000, 24_000, 44_100, 48_000), channels: each(1, 2, 3, 6) }
  var rng = random.new(seed), samples = List<i16>()
  for _ in 0..Int(frames) * format.channels {
    samples.push(if is_loud { i16(rng.below(9) - 32_768) } else { i16.wrap(rng.next()) })
  }

  expect decoded(samples, format.rate, format.channels) == plain_samples(samples, format)
}

test "a piece may be several seconds long" {
  format = Format { rate: each(8000, 8001, 11_025, 24_000), channels: 1 }
  var rng = random.new(1), samples = List<i16>()
  for _ in 0..2 * format.rate + 77 { samples.push(i16.wrap(rng.next())) }
  expect decoded(samples, format.rate, 1) == plain_samples(samples, format)
}

test "a full second gives 8,000 samples, even at the limits" {
  (rate, channels) = each((8000, 1), (44_100, 2), (384_000, 8))
  result = decoded(List.filled(rate * channels, i16(-32_768)), rate, channels)
  expect result.size == 8000
  expect result.all(sample => (sample + 1.0).abs() < 1e-6)
}

test "a short piece isn't affected by the one before it" {
  var decoder = Decoder(Format { rate: 16_000, channels: 1 })
  _ = decoder.decoded(raw([900, 900, 900, 900, 900, 900]))
  expect decoder.decoded(raw([0, 0, 0])) == [0.0]
}

expect decoded([], 48_000, 2).is_empty()
