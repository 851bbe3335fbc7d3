// Writes the season that the program is timed on: 24 episodes of 45 minutes, as 8 kHz mono (1 GB)
// and as 48 kHz stereo (12 GB).
//
//     stet build slow/make_load.stet -o tmp/make_load && tmp/make_load FOLDER
import cli
import cores
import io
import math { tau }
import random { Rng }

const rate = 8000
const episode_count = 24
const episode_size = 45 * 60 * rate

// Makes up a season of raw audio.
data Options { folder: cli.File }

Options is cli.Cli { folder as "FOLDER" }

fn silence(size: Int) -> List<F32> { List.filled(size, F32(0)) }

// Adds a sine wave that rises quickly and then fades.
fn add_wave(edit sound: [F32], hz: F64, level: F64) {
  if hz >= 3800.0 { return }

  step = tau * hz / F64(rate)
  factor = 2.0 * step.cos()
  fade = 1.0 / F64(sound.size)
  var previous = -step.sin(), value = 0.0
  for i, edit sample in sound {
    sample += F32(value * level * min(F64(i) / 200.0, 1.0 - F64(i) * fade))
    (previous, value) = (value, factor * value - previous)
  }
}

fn add_noise(edit sound: [F32], level: F64, edit rng: Rng) {
  for edit sample in sound { sample += F32((2.0 * rng.float() - 1.0) * level) }
}

// Notes from one scale over a bass line and a drum
fn add_music(edit sound: [F32], level: F64, edit rng: Rng) {
  beat = rng.between(1500, 4000)
  for start in 0..sound.size by beat {
    edit rest = sound[start..]
    add_note(edit rest[..min(2 * beat, rest.size)], rng.between(12, 36), level)
    if rng.chance(0.5) {
      add_note(edit rest[..min(3 * beat, rest.size)], rng.below(12), level)
    }

    if rng.chance(0.4) {
      add_noise(edit rest[..min(400, rest.size)], level / 2.0, edit rng)
    }
  }
}

fn add_note(edit sound: [F32], semitones: Int, level: F64) {
  hz = 110.0 * 2.0.pow(F64(semitones) / 12.0)
  for harmonic in 1..=6 {
    add_wave(edit sound, hz * F64(harmonic), level / F64(harmonic))
  }
}

// Two voices take turns, with pauses between their phrases.
fn add_dialogue(edit sound: [F32], edit rng: Rng) {
  voices = [90.0 + 60.0 * rng.float(), 160.0 + 80.0 * rng.float()]
  var start = 0, voice = 0
  while start < sound.size {
    end = min(start + rng.between(700, 2400), sound.size)
    add_syllable(edit sound[start..end], voices[voice] * (0.85 + 0.3 * rng.float()), edit rng)
    start = end + rng.below(400)
    if rng.chance(0.12) {
      (start, voice) = (start + rng.between(2000, 16_000), rng.below(2))
    }
  }
}

fn add_syllable(edit sound: [F32], pitch: F64, edit rng: Rng) {
  formants = [300.0 + 500.0 * rng.float(), 900.0 + 1400.0 * rng.float(), 2600.0]
  level = 0.02 + 0.06 * rng.float()
  for harmonic in 1..=24 {
    hz = pitch * F64(harmonic)
    gain = formants.sum(formant => 1.0 / (1.0 + ((hz - formant) / 120.0).powi(2)))
    add_wave(edit sound, hz, level * gain)
  }
}

fn theme(seed: Int, seconds: Int) -> List<F32> {
  var rng = random.new(seed), sound = silence(seconds * rate)
  add_music(edit sound, 0.1, edit rng)
  sound
}

// Scenes of dialogue, of music, of both and of neither
fn story(number: Int) -> List<F32> {
  var rng = random.new(number), sound = silence(episode_size), start = 0
  while start < sound.size {
    kind = rng.below(10)
    seconds = if kind == 0 { rng.between(2, 10) } else { rng.between(10, 60) }
    edit scene = sound[start..min(start + seconds * rate, sound.size)]
    if 1 <= kind <= 7 { add_dialogue(edit scene, edit rng) }
    if kind >= 6 {
      add_music(edit scene, if kind >= 8 { 0.08 } else { 0.02 }, edit rng)
    }

    start += scene.size
  }

  sound
}

fn episode(number: Int) -> List<F32> {
  var rng = random.new(1000 + number), sound = story(number)
  if number % 3 == 0 {
    before = story(number - 1)
    for clip in 0..5 {
      from = rng.between(400 * rate, 2500 * rate)
      sound[clip * 6 * rate..][..6 * rate].copy_from(before[from..from + 6 * rate])
    }
  }

  opening = theme(if number <= episode_count / 2 { -1 } else { -2 }, 90)
  sound[rng.between(30 * rate, 300 * rate)..][..opening.size].copy_from(opening)
  credits = theme(-3, 60)
  sound[sound.size - credits.size - rng.below(5 * rate)..][..credits.size].copy_from(credits)
  add_noise(edit sound, 0.002, edit rng)
  sound
}

// Each sample becomes `frames` of them, on a line to the next.
fn save(path: Path, sound: [F32], frames: Int, channels: Int) {
  io.save_with(
    path,
    durable: false,
    add => for second in sound.chunks(rate) {
      var bytes = List<u8>()
      for i, sample in second {
        slope = (second[min(i + 1, second.size - 1)] - sample) / F32(frames)
        for frame in 0..frames {
          for channel in 0..channels {
            level = (sample + slope * F32(frame)) * F32(32_767 - 4000 * channel)
            bytes.put_le16(u16.wrap(level.to_int_clamped(-32_768, 32_767)))
          }
        }
      }

      add(bytes)
    },
  )
}

fn main() -> u8 {
  options = cli.read<Options>("make_load") catch e { return cli.report(e) }
  folder = options.folder.path()
  io.make_folders("{folder}/mono")
  io.make_folders("{folder}/stereo")
  _ = cores.map(List.filled_by(episode_count, index => index + 1), number => {
    sound = episode(number)
    save("{folder}/mono/e{number.zero_pad(2)}.raw", sound, 1, 1)
    save("{folder}/stereo/e{number.zero_pad(2)}.raw", sound, 6, 2)
  })

  0
}
