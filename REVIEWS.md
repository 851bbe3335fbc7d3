# Reviews

## 2027-01-09, of 20b66b2

Four bugs, and the first skips story. No file that the user made or edited was lost, and nothing panicked.

### Bugs, worst first

This makes their audio. Run it with `PYTHONPATH=demo`, and then give a season to the program, as in `tmp/main --rate 8000 --channels 1 a?.raw`.

    import random
    from make_season import music, speech
    def talk(seed, seconds): return speech(random.Random(seed), seconds)
    theme, logo, scene = music("theme", 60), music("logo", 13), talk("scene", 15)
    def plain(n): return talk(f"open{n}", 10 + n) + theme + talk(n, 300)
    def replay(n): return scene + theme + talk(n, 300)
    seasons = {
        "a": [talk("open", 20) + theme + talk("x", 30) + scene + talk(1, 300), replay(2), replay(3), replay(4), plain(5), plain(6)],
        "b": [talk("open", 20) + scene + theme + talk(1, 300), replay(2), replay(3), plain(4), plain(5), plain(6)],
        "c": [logo + talk(1, 360), plain(2)] + [logo + plain(n) for n in range(3, 7)],
        "d": [plain(1) + theme, plain(2) + theme],
    }
    for name, season in seasons.items():
        for n, audio in enumerate(season, 1): open(f"{name}{n}.raw", "wb").write(audio)

**1. A scene is skipped where it first plays, if its replays run straight into the theme.** Six episodes have a 60-second theme. Some open by replaying 15 seconds of episode 1, and cut from that to the theme. The theme is longer than the scene and in more episodes, so by rule 6 of NOTES.md, episode 1's scene should get no marker. README.md gives no limit that covers this.
- **Season a:** the scene is at 1:50 to 2:05 of episode 1, well clear of the theme, and episodes 2 to 4 replay it. Episode 1 got `intro 1:50.976 to 2:04.160  theme 1, in 4 episodes`, and `--edl` wrote that. With 5 seconds of talk between each replay and the theme, it's rightly left out.
- **Season b:** the scene is at 0:20 to 0:35 of episode 1, just before the theme, and episodes 2 and 3 replay it. Episode 1's marker should start after 0:35. It got `intro 0:20.864 to 1:34.080`. The same happens to a scene just after the theme, and to a 40-second scene beside a 30-second theme that 12 episodes have.

**2. A theme change is reported in a season that has one theme.** In season c, the pilot has only the logo, episode 2 has only the theme, and the other four have both. There should be no change, since NOTES.md says that a logo that usually comes with a longer theme counts as neither. Episode 2 got `the intro theme changes here, from 1 to 2`. With episodes 2 and 3 swapped, there's none.

**3. `--prune` removes the file that an episode's skip file leads to, if a link on the way is in another folder.**

    mkdir -p tv/sub
    tmp/main --rate 8000 --channels 1 --edl tv b?.raw
    mv b1.raw new.raw
    ln -s ../b1.edl tv/sub/mid.edl
    ln -s sub/mid.edl tv/new.edl
    tmp/main --rate 8000 --channels 1 --edl tv --prune new.raw b?.raw

b1.edl should be kept, as it is behind a direct link. README.md says that pruning spares a file that an episode reaches by a link, and by rule 12 the episode has the same skip file with or without `--prune`. It printed `kept new.edl` and `removed b1.edl`, and tv/new.edl now leads nowhere.

**4. A theme that also closes the episode is called a recap.** In season d, two episodes open and close with the same music. There should be no recap. By NOTES.md, a recap is from an earlier episode's story, and isn't long sound that opens two episodes which have no intro. Episode 2 got `recap 0:12.736 to 1:11.104  from episode 1`, which is its theme. Without the closing music, there's none. It also happens to a new theme that's in only the last two of six episodes. Nothing is skipped.

### Known gaps that could hurt, for the owner to decide

README.md or NOTES.md names each of these, and each was seen. None gives a warning unless it says so.
- **Story is skipped where it first plays,** if three episodes share it and:
  - no theme outranks it. In three episodes with a 60-second theme, a 70-second scene was skipped in episode 1, and the theme there wasn't.
  - it's near the end of each. A 15-second scene was marked as credits, beside real credits that six episodes had.
  - two of them are parts of one episode that overlap by less than four fifths.
- **With `--min-episodes 2`** and no theme, a one-time recap and its source were both skipped.
- **Quiet talk is skipped.** Ten seconds of it, at a twentieth of its usual amplitude, were inside the theme's marker.
- **A logo can cost a theme its markers.** With a 13-second logo in 11 episodes, a 15-second theme in the first five got none, and the change to the next theme wasn't reported. SPEC.md asks for both.
- **A logo can make a new theme a recap.** With that logo marked in every episode, a theme that was in only two so far was reported as a recap.
- **One pipe that's cut short can remove the season's skip files.** With three episodes and one cut to 10 seconds, all three EDLs were listed as `removed`, and the exit code was 0.
- **`--prune` with too few episodes removes the others' skip files.** Given one of three, it removed all three, that one's too, and only warned that a marker needs 3 episodes.
- **If .intro-finder.json is lost,** skip files whose times are now wrong are `kept`, so they may skip story until they're deleted. Leftovers are kept too, which is the open question in NOTES.md.
- **A file that begins like an MP3 with no ID3 tag** gets "no markers", and isn't refused.

### What else was tried
- 500 drawn seasons with logos, one-time recaps, theme changes and missing themes, against where their parts really were. No story was marked.
- Loud talk of 1 to 3 seconds over a theme, story and pauses inside one, steady tones, chords and hum, copies, a double episode, a file of only the theme, and tiny files.
- 1,000 short episodes (19 s), three of five hours (1 s), and 24 that each have 10 minutes of one loop (14 s).
- Names that aren't UTF-8, have control characters or are too long, and renames that only change case.
- Skip files that are links, and hidden files that are damaged, or are links, pipes or folders.
- 173 real kills during an update and prune, each with a rerun, four runs at once on one folder, and a bad file among idle pipes.

Not tried: real recordings or players, disks that ignore case, an edit in the instant before a change, and denied permissions, since the review ran as root.

## 2027-01-09, second review, of db733f3

Six more bugs, and the first two skip story. They're numbered on from the four above, since the code hasn't changed. Nothing panicked. No file that the user made or edited was lost, apart from the known gap below.

### Bugs, worst first

This makes their audio, and is run like the script above.

    import array, math, random
    from make_season import SECOND, music, speech
    def talk(seed, seconds): return speech(random.Random(seed), seconds)
    def note(hz): return array.array("h", (int(8000 * math.exp(-i / 1600) * math.sin(math.tau * hz * i / 8000)) for i in range(8000))).tobytes()
    def tune(n):
        rng = random.Random(n)
        return b"".join(note(523 * 2 ** ((3 * rng.randrange(4) + n) / 12)) for _ in range(60))
    theme, scene, pause = music("theme", 60), talk("scene", 15), bytes(SECOND)
    def episode(n, opening): return talk(f"open{n}", 10 + n) + opening + talk(n, 300)
    def line_at(at, n): return theme[:at * SECOND] + talk(f"line{n}", 2) + theme[(at + 2) * SECOND:]
    padded, short = pause + theme + pause, theme[:15 * SECOND] + theme[-15 * SECOND:]
    seasons = {
        "e": [episode(1, padded + talk("x", 30) + scene), scene + episode(2, padded), scene + episode(3, padded),
              scene + episode(4, theme), episode(5, theme), episode(6, theme)],
        "f": [episode(n, tune(n)) for n in range(1, 4)],
        "g": [episode(n, theme if n < 4 else short) for n in range(1, 7)],
        "h": [episode(n, line_at(20 if n % 2 else 40, n)) for n in range(1, 7)],
        "i": [talk("narrator", 40) + episode(n, music("old" if n < 4 else "new", 30)) for n in range(1, 7)],
        "j": [talk(1, 300) + theme, episode(2, theme), episode(3, theme)],
    }
    for name, season in seasons.items():
        for n, audio in enumerate(season, 1): open(f"{name}{n}.raw", "wb").write(audio)

**5. A scene is skipped where it first plays, if a pause surrounds the theme in some episodes.** In season e, all six episodes have the same 60-second theme, with a second of silence on each side in the first three. Episodes 2 to 4 open by replaying 15 seconds from 1:43 of episode 1. Unlike in bug 1, the scene never touches the theme. The theme is longer and in more episodes, so by rule 6 of NOTES.md, episode 1 should have a marker on the theme and none on the scene.
- It got the opposite. Its only marker is `intro 1:43.872 to 1:57.120  theme 2, in 4 episodes`, and `--edl` wrote that. The theme is said to be `in 3 episodes` in episodes 2 and 3, and `in 6 episodes` in the last three.
- Without the pauses, it's right. It's wrong again if the first three have a 3-second jingle after the theme, or the last three talk over its first 2 seconds.

**6. Different tunes are skipped as one theme, if they're pure tones at one tempo.** In season f, each of three episodes has its own minute of chimes, a note a second, and no pitch is in two episodes. Nothing recurs, so by SPEC.md and rule 2 there should be no markers.
- All three got some, such as `intro 0:29.568 to 0:50.048  theme 1, in 3 episodes` in episode 2, and `--edl` wrote them. That's 14 to 33 seconds of each episode. With a real theme in all three as well, episodes 2 and 3 still got them.
- It takes very clean sound, as a synthesizer makes. With overtones, or with hiss 80 dB below full scale, there were no markers, but there were false recaps. With hiss at 70 dB below, there were neither.

**7. A theme change is missed if something longer opens every episode.** In season i, every episode starts with the same 40 seconds of narration. Later comes a 30-second theme, which changes at episode 4. SPEC.md asks for that change. None was reported, though episodes 2 and 3 have markers for theme 2, and episodes 5 and 6 for theme 3. With 25 seconds of narration, it's reported.

**8. A shortened theme is reported as a new one, if its middle was cut out.** In season g, episodes 4 to 6 have just the first and last 15 seconds of the 60-second theme. By NOTES.md, a shortened theme keeps its number, so there should be no change. Episode 4 got `the intro theme changes here, from 1 to 2`. If the two lengths alternate, every episode after the first gets a change. It's right if the theme is cut to its first 30 seconds, or only two episodes have the short one.

**9. A line of talk in the theme makes it change in every episode.** In season h, all six episodes have one theme. Two seconds of each episode's own talk interrupt it, at 0:20 of the theme in odd episodes and 0:40 in even ones. There should be no change. Five were reported, starting with `from 2 to 1` in episode 2, whose only marker is for theme 2. With one line over the theme at a random place in each episode, 4 of 60 seasons got a false change.

**10. A dry run promises what the run can't do, in a sticky folder.** The folder has mode 1777, and it, its skip files and .intro-finder.json belong to another user. One episode's theme has moved, and another was renamed. By README.md and NOTES.md, a dry run prints and exits as the run would, unless the disk is full or failing. With `--prune --dry-run`, it printed `updated`, `wrote` and `removed`, and exited with 0. The run did none of them, said that access is denied, and exited with 3. Nothing was lost.

### Gaps that could hurt, for the owner to decide

Each was seen, and none gives a warning.
- **An edit in the instant before an update is lost,** as README.md says. With the rename held up for 2 seconds, an edit saved meanwhile was replaced, and the action was `updated`.
- **The first episode can lose half of its theme's markers, or all of them,** if talk splits the theme. The halves count as two themes, and one outranks the other. That follows the rule for first plays, but README.md only warns of it for logos. Episodes 1 and 2 of season h each lose the longer part.
- **A pilot that closes with the theme makes it a recap.** In season j, the theme is in all three episodes, and none gets a marker. Episodes 2 and 3 are said to recap episode 1. NOTES.md's rules allow this, unlike bug 4.
- **One program that feeds more pipes than there are cores hangs the run,** if it opens them all before it writes. On four cores, four named pipes worked, and five waited until they were stopped. Filling the pipes one after another works. README.md only says that pipes work.

### What else was tried
- 420 drawn seasons whose theme was looped, had a repeated verse, was noisy, was shortened, was split by a title card or was talked over. No story was marked, and there were no other kinds of false change.
- Copies that are quieter, clipped, hissy, out of step or up to 0.2% slower. All were reported as copies.
- Noise, bursts of noise, beeps under talk and a constant offset. None matched.
- Eight formats, from 8,001 to 384,000 Hz and 1 to 8 channels, as files and through pipes in odd-sized pieces. The markers agreed to within 64 ms.
- Denied permissions on the folder, the skip files and the hidden file, each as a dry run and a real one. The program ran as root without its power to override them. Only bug 10 differed.
- Hard links, links that dangle or loop, a skip file that was renamed by hand, and closed or full output.
- 200 episodes with a looped theme and credits (15 s), and 400 after a file of only the theme (2 s).

Not tried: real recordings or players, and disks that ignore case.

## Since these reviews

Bugs 1, 3, 5, 7 and 8 are fixed. README.md gives the others, and the gaps, as limits.
