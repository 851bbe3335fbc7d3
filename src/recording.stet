// Reads an episode's raw audio, and fingerprints it as it arrives.
import io
import ./audio { Decoder, Format }
import ./fingerprint { Fingerprint, Fingerprinter }

pub table Problem | message: Str {
  empty           | "it's empty"
  not_raw         | "it has a header, so convert it to raw 16-bit samples first"
  partial_frame   | "it ends partway through a sample, so it's cut off or --channels is wrong"
}

// Such files would be read as noise, or at the wrong rate, which would misplace every marker.
const container_signatures: List<List<u8>> = [
  copy "RIFF".bytes,
  copy "RF64".bytes,
  copy "FORM".bytes,
  copy "fLaC".bytes,
  copy "OggS".bytes,
  [0x1a, 0x45, 0xdf, 0xa3],  // Matroska and WebM
]

fn has_header(start: [u8]) -> Bool {
  is_mp4 = start.slice(4, 8) == "ftyp".bytes
  is_mp4 or container_signatures.any(signature => start.starts_with(signature))
}

// A piece is long enough to be worth a call to the system, and short enough to stay in the cache.
fn piece_bytes(format: Format) -> Size {
  (256 * 1024 / format.second_bytes()).clamp(1, 4) * format.second_bytes()
}

// The path may be a pipe's, so the audio never has to be on a disk.
pub fn read(path: Path, format: Format) -> List<Fingerprint> {
  file = io.open(path)
  var input = file.reader()
  if input.fill(8) == 0 { fail Problem.empty }
  if has_header(input.buffered()) { fail Problem.not_raw }

  var decoder = Decoder(format), fingerprinter = Fingerprinter()
  if input.size() is some(size) { fingerprinter.reserve(format.sample_count(size)) }
  each_piece(file, input, piece_bytes(format), piece => {
    if piece.size % format.frame_bytes() != 0 { fail Problem.partial_frame }
    fingerprinter.add_with(
      format.sample_count(piece.size),
      (edit samples) => decoder.decode(piece, edit samples),
    )
  })

  fingerprinter.finish()
}

// Only the last piece may be short.
fn each_piece<E>(file: io.File, take input: io.Reader, size: Size, handle: fn([u8]) fails E) {
  // The Reader would take a file in smaller pieces, and then move them. So it's only left to deal
  // with one that's tiny, has shrunk, or isn't the size that it said.
  if input.size() is some(total) and total >= size {
    var buffer = List.filled(size, u8(0)), at: Size = 0
    while at < total {
      edit piece = buffer[..min(size, total - at)]
      if file.read_at(at, edit piece) < piece.size { break }
      handle(piece)
      at += piece.size
    }

    if at == total { return }
    if not input.seek(at) { fail file.error(:busy) }
  }

  while input.fill(size) > 0 {
    piece = input.buffered().first_items(size)
    handle(piece)
    input.skip(piece.size)
  }
}
