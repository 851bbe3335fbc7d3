#!/usr/bin/env python3
"""Runs $PROGRAM on a made-up season, and checks each marker against where its part really is.
Then it checks each skip file against its episode's markers.

Usage: season.py [EPISODES MINUTES]

The audio goes through named pipes in the current folder, so it takes no disk.
"""
import datetime
import json
import os
import pathlib
import subprocess
import sys
import threading

sys.dont_write_bytecode = True
sys.path.insert(0, str(pathlib.Path(__file__).resolve().parent.parent / "demo"))
import make_season

COUNT, MINUTES = map(int, sys.argv[1:] or (10, 15))
names = [f"e{number}.raw" for number in range(1, COUNT + 1)]
truths = []


def feed():
    for name, (audio, truth) in zip(names, make_season.episodes(COUNT, MINUTES, 90)):
        truths.append(truth)
        pathlib.Path(name).write_bytes(audio)


for name in names:
    os.mkfifo(name)
threading.Thread(target=feed, daemon=True).start()
os.mkdir("tv")
pathlib.Path("videos").write_text("".join(f"tv/Show.{number}.mkv\n" for number in range(1, COUNT + 1)))
skip_options = ["--names", "videos", "--edl", "tv", "--chapters", "./tv/"]
command = [os.environ["PROGRAM"], "--rate", "8000", "--channels", "1", "--json", *skip_options, *names]
episodes = json.loads(subprocess.run(command, stdout=subprocess.PIPE, check=True, timeout=600).stdout)["episodes"]
assert len(episodes) == len(truths) == COUNT

for episode, truth in zip(episodes, truths):
    number = episode["number"]
    found = [{"kind": "recap", **recap} for recap in episode["recaps"]] + episode["markers"]
    assert [part["kind"] for part in found] == [name for name, _, _ in truth], (episode, truth)

    for part, (name, start, end) in zip(found, truth):
        assert start <= part["start_ms"] / 1000 <= start + 1.5, (part, start)
        assert end - 1.5 <= part["end_ms"] / 1000 <= end, (part, end)
        if name == "recap":
            assert part["sources"] == [number - 1], episode
        else:
            assert part["theme"] == (2 if name == "intro" and number > COUNT // 2 else 1), episode

    changes = [{"kind": "intro", "from": 1, "to": 2}] if number == COUNT // 2 + 1 else []
    assert episode["theme_changes"] == changes, episode

    edl, chapters = f"Show.{number}.edl", f"Show.{number}.chapters.txt"
    written = [edl, chapters] if episode["markers"] else []
    assert episode["skip_files"] == [{"name": name, "action": "wrote"} for name in written], episode
    assert {path.name for path in pathlib.Path("tv").glob(f"Show.{number}.*")} == set(written)
    if not written:
        continue

    spans = [(marker["start_ms"], marker["end_ms"]) for marker in episode["markers"]]
    expected = "".join(f"{start / 1000:.3f}\t{end / 1000:.3f}\t3\n" for start, end in spans)
    assert pathlib.Path("tv", edl).read_bytes() == expected.encode(), episode

    titles = {ms: "Story" for ms in [0] + [end for _, end in spans]}
    titles.update({marker["start_ms"]: marker["kind"].title() for marker in episode["markers"]})
    expected = ""
    for index, ms in enumerate(sorted(titles), 1):
        clock = (datetime.datetime.min + datetime.timedelta(milliseconds=ms)).time().isoformat("milliseconds")
        expected += f"CHAPTER{index:02}={clock}\nCHAPTER{index:02}NAME={titles[ms]}\n"
    assert pathlib.Path("tv", chapters).read_bytes() == expected.encode(), episode
