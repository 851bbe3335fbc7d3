// Why running totals, and sums of whole frames, both give the plain version's samples.
part of audio

spec fn are_totals(totals: Totals, bytes: [u8], from: Int, terms: Int) -> Bool {
  every k in 0..lanes { totals[k] == total_of(bytes, from + k * terms, terms) }
}

spec fn scaled_total(bytes: [u8], terms: Int, index: Int, scale: F32) -> F32 {
  F32(i32.of(total_of(bytes, index * terms, terms)) else 0) * F32(sample_rate) * scale
}

proof fn total_is_small(bytes: [u8], from: Int, count: Int) {
  require count >= 0
  claim -32_768 * count <= total_of(bytes, from, count) <= 32_768 * count
}

proof fn totals_add_up(bytes: [u8], from: Int, first: Int, second: Int) {
  require first >= 0, second >= 0
  claim total_of(bytes, from, first + second)
    == total_of(bytes, from, first) + total_of(bytes, from + first, second)
}

proof fn areas_add_up(bytes: [u8], channels: Int, from: Int, first: Int, second: Int) {
  require first >= 0, second >= 0
  claim area_of(bytes, channels, from, first + second)
    == area_of(bytes, channels, from, first) + area_of(bytes, channels, from + first, second)
}

proof fn area_follows_totals(bytes: [u8], channels: Int, end: Int) {
  require channels >= 1, end >= 0
  decreases end

  before = total_of(bytes, 0, end / 8000 * channels)
  after = total_of(bytes, 0, (end / 8000 + 1) * channels)
  claim area_of(bytes, channels, 0, end) == before * 8000 + (after - before) * (end % 8000)

  if end == 0 { return }
  area_follows_totals(bytes, channels, end - 1)
  totals_add_up(bytes, 0, (end - 1) / 8000 * channels, channels)
  cases end % 8000 == 0
}

// The part is from number `first` on.
proof fn total_of_part(bytes: [u8], first: Int, part: [u8], from: Int, count: Int) {
  require first >= 0,
    2 * first + part.size <= bytes.size,
    part == bytes[2 * first..2 * first + part.size]
  require from >= 0, count >= 0, 2 * (from + count) <= part.size
  decreases count
  claim total_of(part, from, count) == total_of(bytes, first + from, count)

  if count == 0 { return }
  total_of_part(bytes, first, part, from, count - 1)
}

// The part is from frame `first` on.
pub proof fn area_of_part(
  bytes: [u8],
  channels: Int,
  first: Int,
  part: [u8],
  from: Int,
  count: Int,
) {
  require channels >= 1, first >= 0, 2 * first * channels + part.size <= bytes.size
  require part == bytes[2 * first * channels..2 * first * channels + part.size]
  require from >= 0, count >= 0, from + count <= part.size / (2 * channels) * 8000
  decreases count
  claim area_of(part, channels, from, count) == area_of(bytes, channels, first * 8000 + from, count)

  if count == 0 { return }
  area_of_part(bytes, channels, first, part, from, count - 1)
  frame = (from + count - 1) / 8000
  total_of_part(bytes, first * channels, part, frame * channels, channels)
}

proof fn second_has_its_samples(bytes: [u8], format: Format, done: Int, count: Int, second: [u8]) {
  (rate, channels) = (format.rate, format.channels)
  first = done * rate / 8000

  require done >= 0, done * rate % 8000 == 0, 0 <= count <= 8000
  require done + count <= bytes.size / (2 * channels) * 8000 / rate
  require 2 * first * channels <= bytes.size
  require second == bytes[2 * first * channels..].first_items(2 * rate * channels)

  claim count * rate <= second.size / (2 * channels) * 8000
  claim every i in 0..count {
    area_of(second, channels, i * rate, rate) == area_of(bytes, channels, (done + i) * rate, rate)
  }

  prove (done + count) * rate <= bytes.size / (2 * channels) * 8000
  prove count * rate <= 8000 * rate
  prove every i in 0..count {
    area_of(second, channels, i * rate, rate) == area_of(bytes, channels, (done + i) * rate, rate)
  } by {
    area_of_part(bytes, channels, first, second, i * rate, rate)
  }
}

const max_total = 12 * 32_768

// The prover can't tell when a rounding is exact, so the build tries every total.
type Rounding { is_alike: Bool }
  claim if @is_alike {
    every total in -max_total..max_total + 1 {
      identical(F32(i32(total)) * F32(8000), F32(total * 8000))
    }
  }

const rounding: Rounding = try_every_total()

fn try_every_total() -> Rounding {
  for total in -max_total..max_total + 1 {
    if (F32(i32(total)) * F32(8000)).bits() != F32(total * 8000).bits() {
      return Rounding { is_alike: false }
    }
  }

  Rounding { is_alike: true }
}

proof fn product_rounds_once(total: Int) {
  require -max_total <= total <= max_total
  claim identical(F32(i32(total)) * F32(8000), F32(total * 8000))

  prove rounding.is_alike
}

proof fn whole_frames_make_a_sample(bytes: [u8], format: Format, index: Int) {
  (frames, channels) = (format.rate / 8000, format.channels)
  terms = frames * channels

  require index >= 0, format.rate % 8000 == 0, terms <= 12

  claim identical(
    scaled_total(bytes, terms, index, format.scale()),
    plain_sample(bytes, format, index),
  )

  area_follows_totals(bytes, channels, index * frames * 8000)
  area_follows_totals(bytes, channels, (index + 1) * frames * 8000)
  areas_add_up(bytes, channels, 0, index * frames * 8000, frames * 8000)
  totals_add_up(bytes, 0, index * terms, terms)
  total = total_of(bytes, index * terms, terms)
  prove area_of(bytes, channels, index * format.rate, format.rate) == total * 8000
  total_is_small(bytes, index * terms, terms)
  product_rounds_once(total)
}
