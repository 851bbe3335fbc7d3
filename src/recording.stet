// Reads an episode's raw audio, and fingerprints it as it arrives.
part proofs/recording

import io
import system
import ./audio { Decoder, Format }
import ./fingerprint { Fingerprint, Fingerprinter }

pub table Problem | message: Str {
  empty           | "it's empty"
  not_raw         | "it has a header, so convert it to raw 16-bit samples first"
  partial_frame   | "it ends partway through a sample, so it's cut off or --channels is wrong"
}

// Such files would be read as noise, or at the wrong rate, which would misplace every marker.
const container_signatures: List<List<u8>> = [
  copy "RIFF".bytes,
  copy "RF64".bytes,
  copy "FORM".bytes,
  copy "fLaC".bytes,
  copy "OggS".bytes,
  copy "ID3".bytes,   // MP3
  copy ".snd".bytes,  // AU
  copy "caff".bytes,
  [0x1a, 0x45, 0xdf, 0xa3],  // Matroska and WebM
]

fn has_header(start: [u8]) -> Bool {
  is_mp4 = start.slice(4, 8) == "ftyp".bytes
  is_mp4 or container_signatures.any(signature => start.starts_with(signature))
}

// A piece is long enough to be worth a call to the system, and short enough to stay in the cache.
fn piece_bytes(format: Format) -> Size {
  claim result > 0 and result % (2 * format.rate * format.channels) == 0

  (256 * 1024 / format.second_bytes()).clamp(1, 4) * format.second_bytes()
}

// All of the audio, decoded at once by the plain version
pub spec fn plain_samples(bytes: [u8], format: Format) -> [F32] {
  count = bytes.size / (2 * format.channels) * 8000 / format.rate
  range_list(0, count).map(i => audio.plain_sample(bytes, format, i))
}

// The path may be a pipe's, so the audio never has to be on a disk.
pub fn read(path: Path, format: Format) -> List<Fingerprint> {
  claim never uses files except [files.read]

  // Each fingerprint is the plain version's for its place in the file, so times never drift.
  claim every contents: List<u8> {
    if succeeds and io.holds(path.display(), contents) {
      fingerprint.are_moments_of(plain_samples(contents, format), result)
    }
  }

  file = io.open(path)
  var input = file.reader()
  if input.fill(8) == 0 { fail Problem.empty }
  if has_header(input.buffered()) { fail Problem.not_raw }

  var listener = Listener { decoder: Decoder(format), fingerprinter: Fingerprinter() }
  if input.size() is some(size) { listener.fingerprinter.reserve(format.sample_count(size)) }
  listener.add_all(file, input)
  (take listener.fingerprinter).finish()
}

type Listener { decoder: Decoder, fingerprinter: Fingerprinter }

// Only the last piece may be short.
fn Listener.add_all(edit self, file: io.File, take input: io.Reader) {
  spec format = old @decoder.format
  proved require @fingerprinter.sound.is_empty()
  proved require input.name == file.name and input.position() == 0 and input.end == system.no_limit
  claim every contents: List<u8> {
    if succeeds and io.holds(file.name, contents) {
      is_start_of(@fingerprinter.sound, contents, format)
    }
  }

  size = piece_bytes(@decoder.format)

  // The Reader would take a file in smaller pieces, and then move them. So it's only left to deal
  // with one that's tiny, has shrunk, or isn't the size that it said.
  if input.size() is some(total) and total >= size {
    var buffer = List.filled(size, u8(0)), at: Size = 0
    while at < total {
      invariant at == total or is_whole_seconds(at, format)
      invariant every contents: List<u8> {
        if io.holds(file.name, contents) {
          is_decoded_to(at, @fingerprinter.sound, contents, format)
        }
      }

      edit piece = buffer[..min(size, total - at)]
      if file.read_at(at, edit piece) < piece.size { break }
      @add(piece, proof_only(at))
      at += piece.size
    }

    if at == total { return }
    if not input.seek(at) { fail file.error(:busy) }
  }

  while input.fill(size) > 0 {
    invariant every contents: List<u8> {
      if io.holds(file.name, contents) {
        is_decoded_to(input.position(), @fingerprinter.sound, contents, format)
          and (input.position() == contents.size or is_whole_seconds(input.position(), format))
      }
    }

    piece = input.buffered().first_items(size)
    @add(piece, proof_only(input.position()))
    proof seconds_add_up(input.position(), size, format)
    input.skip(piece.size)
  }
}

// The piece starts this far into the file.
fn Listener.add(edit self, piece: [u8], _at: ProofOnly<Int>) {
  spec format = old @decoder.format
  claim @decoder.format == format
  claim every contents: List<u8> {
    if succeeds
        and is_whole_seconds(_at, format)
        and is_decoded_to(_at, old @fingerprinter.sound, contents, format)
        and appears_at(contents, piece, _at) {
      is_decoded_to(_at + piece.size, @fingerprinter.sound, contents, format)
    }
  }

  if piece.size % @decoder.format.frame_bytes() != 0 { fail Problem.partial_frame }
  @fingerprinter.add_with(
    @decoder.format.sample_count(piece.size),
    (edit samples) => @decoder.decode(piece, edit samples),
  )

  prove every contents: List<u8> {
    if is_whole_seconds(_at, format)
        and is_decoded_to(_at, old @fingerprinter.sound, contents, format)
        and appears_at(contents, piece, _at) {
      is_decoded_to(_at + piece.size, @fingerprinter.sound, contents, format)
    }
  } by {
    piece_follows_on(contents, format, _at, old @fingerprinter.sound, piece)
  }
}
