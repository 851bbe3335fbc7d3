// Why decoding a file in pieces of whole seconds is the same as decoding it at once.
part of recording

spec fn is_whole_seconds(bytes: Int, format: Format) -> Bool {
  opaque
  bytes % (2 * format.rate * format.channels) == 0
}

spec fn is_start_of(sound: [F32], contents: [u8], format: Format) -> Bool {
  all = plain_samples(contents, format)
  sound.size <= all.size and identical(sound, all[..sound.size])
}

// The sound is what the file's first `at` bytes decode to.
spec fn is_decoded_to(at: Int, sound: [F32], contents: [u8], format: Format) -> Bool {
  0 <= at <= contents.size
    and sound.size == at / (2 * format.channels) * 8000 / format.rate
    and is_start_of(sound, contents, format)
}

proof fn seconds_add_up(first: Int, second: Int, format: Format) {
  claim if is_whole_seconds(first, format) and is_whole_seconds(second, format) {
    is_whole_seconds(first + second, format)
  }
}

proof fn piece_follows_on(contents: [u8], format: Format, at: Int, sound: [F32], piece: [u8]) {
  require is_whole_seconds(at, format),
    is_decoded_to(at, sound, contents, format),
    appears_at(contents, piece, at)
  claim is_decoded_to(at + piece.size, sound + plain_samples(piece, format), contents, format)

  (rate, channels) = (format.rate, format.channels)
  seconds = at / (2 * rate * channels)
  (first, frames) = (seconds * rate, piece.size / (2 * channels))
  count = frames * 8000 / rate
  prove at / (2 * channels) == first and (at + piece.size) / (2 * channels) == first + frames by {
    cases channels
  }

  prove (first + frames) * 8000 / rate == sound.size + count
  prove first + frames <= contents.size / (2 * channels)
  prove every i in 0..count {
    identical(
      audio.plain_sample(piece, format, i),
      audio.plain_sample(contents, format, sound.size + i),
    )
  } by {
    audio.area_of_part(contents, channels, first, piece, i * rate, rate)
  }
}
