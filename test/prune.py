#!/usr/bin/env python3
"""Has $PROGRAM prune a folder that holds a whole library, and checks just what's left of it."""
import base64
import hashlib
import json
import os
import pathlib
import subprocess

VIDEOS = 10_000
EPISODES = range(0, 24)

# Every third skip file has been edited since the ledger noted it, and every fifth isn't noted.
tv = pathlib.Path("tv")
tv.mkdir()
own, actions = {}, {}
for number in range(VIDEOS):
    (tv / f"Show.{number}.mkv").touch()
    for name in f"Show.{number}.edl", f"Show.{number}.chapters.txt":
        (tv / name).write_text("new" if number % 3 == 0 else "old")
        if number % 5 != 0:
            digest = hashlib.sha256(f"{name}/old".encode()).digest()
            own[name] = {"size": 3, "digest": base64.b64encode(digest).decode()}
        if number not in EPISODES:
            actions[name] = "kept" if number % 3 == 0 or number % 5 == 0 else "removed"
(tv / ".intro-finder.json").write_text(json.dumps({"own": own}))

# These differ in case from the files above, which still belong to them.
pathlib.Path("videos").write_text("".join(f"tv/show.{number}.mkv\n" for number in EPISODES))
pathlib.Path("silence").write_bytes(bytes(16_000))


def prune(*options, chapters="./tv/"):
    command = [os.environ["PROGRAM"], "--rate", "8000", "--channels", "1", "--json", "--names", "videos"]
    command += ["--edl", "tv", "--chapters", chapters, "--prune", *options, *["silence" for _ in EPISODES]]
    return json.loads(subprocess.run(command, stdout=subprocess.PIPE, check=True, timeout=120).stdout)["leftovers"]


before = set(os.listdir(tv))
expected = [{"name": name, "action": actions[name]} for name in sorted(actions)]
assert prune("--dry-run") == expected and set(os.listdir(tv)) == before
assert prune() == expected
assert set(os.listdir(tv)) == {name for name in before if actions.get(name) != "removed"}
assert prune() == [leftover for leftover in expected if leftover["action"] == "kept"]

# The built program's limits apply to links, so these chains are tried on a real disk. They leave
# the folder and come back, and the longest has more links than the system itself will follow.
pathlib.Path("videos").write_text("".join(f"new{number}.mkv\n" for number in EPISODES))
for folder in "tv/sub", "outside", "chapters":
    os.mkdir(folder)
chains = {
    "Show.1.edl": ["tv/new1.edl", "tv/sub/mid.edl"],
    "Show.2.edl": ["tv/new2.edl", "outside/mid.edl"],
    "Show.4.edl": ["chapters/new4.chapters.txt"],
    "Show.7.edl": ["tv/new7.edl", *[f"{['outside', 'tv/sub'][n % 2]}/{n}" for n in range(100)]],
}
for end, links in chains.items():
    for link, target in zip(links, links[1:] + [f"tv/{end}"]):
        os.symlink(os.path.relpath(target, os.path.dirname(link)), link)
os.symlink(os.path.abspath("tv/Show.8.edl"), "outside/absolute")
os.symlink(os.path.abspath("outside/absolute"), "tv/new8.edl")
os.symlink("../outside/nowhere", "tv/new9.edl")

listed = {leftover["name"]: leftover["action"] for leftover in prune(chapters="chapters")}
assert [listed[name] for name in [*chains, "Show.8.edl", "Show.11.edl"]] == ["kept"] * 5 + ["removed"]
