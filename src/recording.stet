// Reads an episode's raw audio, and fingerprints it as it arrives.
import io
import ./audio { Decoder, Format }
import ./fingerprint { Fingerprint, Fingerprinter }

pub table Problem | message: Str {
  empty           | "it's empty"
  not_raw         | "it has a header, so convert it to raw 16-bit samples first"
  partial_frame   | "it ends partway through a sample, so it's cut off or --channels is wrong"
}

// Such files would be read as noise, or at the wrong rate, which would misplace every marker.
const container_signatures: List<List<u8>> = [
  copy "RIFF".bytes,
  copy "RF64".bytes,
  copy "FORM".bytes,
  copy "fLaC".bytes,
  copy "OggS".bytes,
  [0x1a, 0x45, 0xdf, 0xa3],  // Matroska and WebM
]

fn has_header(start: [u8]) -> Bool {
  is_mp4 = start.slice(4, 8) == "ftyp".bytes
  is_mp4 or container_signatures.any(signature => start.starts_with(signature))
}

// The path may be a pipe's, so the audio never has to be on a disk.
pub fn read(path: Path, format: Format) -> List<Fingerprint> {
  var input = io.reader(path)
  if input.fill(8) == 0 { fail Problem.empty }
  if has_header(input.buffered()) { fail Problem.not_raw }

  var decoder = Decoder(format), fingerprinter = Fingerprinter()
  loop {
    size = min(input.fill(format.second_bytes()), format.second_bytes())
    if size == 0 { return fingerprinter.finish() }
    if size % format.frame_bytes() != 0 { fail Problem.partial_frame }

    fingerprinter.add(decoder.decode(input.buffered()[..size]))
    input.skip(size)
  }
}
