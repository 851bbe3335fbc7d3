"""Makes up a season of raw audio, mono at 8 kHz, and says where its parts really are.

Usage: python3 demo/make_season.py FOLDER

Each episode has a cold open of its own length, a theme, a story and credits. The theme changes
halfway through the season, every third episode begins with a recap, and the last is a special with
no theme or credits.
"""
import array
import functools
import math
import pathlib
import random
import sys

RATE = 8000
SECOND = 2 * RATE  # in bytes


@functools.cache
def sound(seed, size, harmonics):
    """A fading note that has some noise in it."""
    rng = random.Random(seed)
    step = math.tau * rng.uniform(100, 330) / RATE
    levels = [rng.uniform(500, 2500) for _ in range(harmonics)]
    period = [sum(level * math.sin(math.tau * (k + 1) * i / 256) for k, level in enumerate(levels))
              for i in range(256)]
    samples = array.array("h", (
        int((period[int(i * step / math.tau * 256) % 256] + rng.uniform(-400, 400)) * (1 - i / size))
        for i in range(size)))
    if sys.byteorder == "big":
        samples.byteswap()
    return samples.tobytes()


def fill(seconds, next_piece):
    size, data = 2 * int(seconds * RATE), bytearray()
    while len(data) < size:
        data += next_piece()
    return bytes(data[:size])


def speech(rng, seconds):
    """Syllables that all episodes draw on, and now and then a pause."""
    def syllable():
        if rng.random() < 0.05:
            return bytes(2 * rng.randrange(1000, 6000))
        seed = rng.randrange(1000)
        return sound(seed, 700 + seed, 10)
    return fill(seconds, syllable)


def music(name, seconds):
    rng = random.Random(name)
    return fill(seconds, lambda: sound(f"{name} {rng.randrange(60)}", 2000, 6))


def episodes(count, minutes, theme_seconds):
    """Yields each episode's audio, and a (name, start, end) in seconds for each part but the story."""
    story = b""
    for number in range(1, count + 1):
        rng, parts = random.Random(number), []
        if number % 3 == 0:
            clips = [story[at * SECOND:(at + 6) * SECOND] for at in (70, 20, 45)]
            parts.append(("recap", b"".join(clips)))

        story = speech(rng, 60 * minutes - 2 * theme_seconds)
        cold_open = 2 * rng.randrange(len(story) // 16)
        parts.append((None, story[:cold_open]))
        if number < count:
            parts.append(("intro", music("first" if number <= count // 2 else "second", theme_seconds)))
        parts.append((None, story[cold_open:]))
        if number < count:
            parts.append(("credits", music("credits", theme_seconds)))

        truth, at = [], 0
        for name, audio in parts:
            if name:
                truth.append((name, at / SECOND, (at + len(audio)) / SECOND))
            at += len(audio)
        yield b"".join(audio for _, audio in parts), truth


def clock(seconds):
    return f"{int(seconds // 60)}:{seconds % 60:06.3f}"


if __name__ == "__main__":
    if len(sys.argv) != 2:
        sys.exit(__doc__)
    folder = pathlib.Path(sys.argv[1])
    folder.mkdir(parents=True, exist_ok=True)
    for number, (audio, truth) in enumerate(episodes(7, 4, 30), 1):
        path = folder / f"e{number}.raw"
        path.write_bytes(audio)
        print(f"{path}:", ", ".join(f"{name} {clock(a)} to {clock(b)}" for name, a, b in truth) or "all story")
