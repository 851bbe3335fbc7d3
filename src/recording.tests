import system { FakeDisk }
import ./plain_prints
import ./sounds

const mono = Format { rate: 8000, channels: 1 }

with Fs, Disk, FileInfo, FileControl = FakeDisk.new()

test "a file is read to its end, wherever that is in a piece" {
  size = piece_bytes(mono) / 2 + each(-1, 0, 1, 9000)
  var bytes = List<u8>(), samples = List<F32>()
  for sample in sounds.music(1, 6)[..size] {
    level = (sample * 32_767.0).to_int_clamped(-32_768, 32_767)
    bytes.put_le16(u16.wrap(level))
    samples.push(F32(level * 8000) * (1.0 / F32(32_768 * 8000)))
  }

  io.save("episode", bytes)
  expect read("episode", mono) == plain_prints.of_samples(samples)

  io.save("episode", concat([bytes, "x"]))
  expect read("episode", mono) fails Problem.partial_frame
}

test "a file that begins like any of the usual containers is refused" {
  start: List<u8> = each(
    concat(["RIFF"]),
    concat(["RF64"]),
    concat(["FORM"]),
    concat(["fLaC"]),
    concat(["OggS"]),
    concat(["....ftyp"]),
    [0x1a, 0x45, 0xdf, 0xa3],
  )
  io.save("episode", start + [0, 0, 0, 0])
  expect read("episode", mono) fails Problem.not_raw

  // Further on, it's only sound.
  io.save("episode", concat(["..", start]))
  expect read("episode", mono).is_empty()
}

test "an MP3, AU or CAF file is refused, whatever follows its signature" (rest: List<u8>) {
  signature = each("ID3", ".snd", "caff")
  io.save("episode", concat([signature, rest]))
  expect read("episode", mono) fails Problem.not_raw

  // Audio that only nearly begins that way is read.
  io.save("episode", concat([signature[..signature.size - 1], "....."]).first_items(6))
  expect read("episode", mono).is_empty()
}
