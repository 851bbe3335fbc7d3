# Reviews

## 2027-01-09, of 20b66b2

Four bugs, and the first skips story. No file that the user made or edited was lost, and nothing panicked.

### Bugs, worst first

This makes their audio. Run it with `PYTHONPATH=demo`, and then give a season to the program, as in `tmp/main --rate 8000 --channels 1 a?.raw`.

    import random
    from make_season import music, speech
    def talk(seed, seconds): return speech(random.Random(seed), seconds)
    theme, logo, scene = music("theme", 60), music("logo", 13), talk("scene", 15)
    def plain(n): return talk(f"open{n}", 10 + n) + theme + talk(n, 300)
    def replay(n): return scene + theme + talk(n, 300)
    seasons = {
        "a": [talk("open", 20) + theme + talk("x", 30) + scene + talk(1, 300), replay(2), replay(3), replay(4), plain(5), plain(6)],
        "b": [talk("open", 20) + scene + theme + talk(1, 300), replay(2), replay(3), plain(4), plain(5), plain(6)],
        "c": [logo + talk(1, 360), plain(2)] + [logo + plain(n) for n in range(3, 7)],
        "d": [plain(1) + theme, plain(2) + theme],
    }
    for name, season in seasons.items():
        for n, audio in enumerate(season, 1): open(f"{name}{n}.raw", "wb").write(audio)

**1. A scene is skipped where it first plays, if its replays run straight into the theme.** Six episodes have a 60-second theme. Some open by replaying 15 seconds of episode 1, and cut from that to the theme. The theme is longer than the scene and in more episodes, so by rule 6 of NOTES.md, episode 1's scene should get no marker. README.md gives no limit that covers this.
- **Season a:** the scene is at 1:50 to 2:05 of episode 1, well clear of the theme, and episodes 2 to 4 replay it. Episode 1 got `intro 1:50.976 to 2:04.160  theme 1, in 4 episodes`, and `--edl` wrote that. With 5 seconds of talk between each replay and the theme, it's rightly left out.
- **Season b:** the scene is at 0:20 to 0:35 of episode 1, just before the theme, and episodes 2 and 3 replay it. Episode 1's marker should start after 0:35. It got `intro 0:20.864 to 1:34.080`. The same happens to a scene just after the theme, and to a 40-second scene beside a 30-second theme that 12 episodes have.

**2. A theme change is reported in a season that has one theme.** In season c, the pilot has only the logo, episode 2 has only the theme, and the other four have both. There should be no change, since NOTES.md says that a logo that usually comes with a longer theme counts as neither. Episode 2 got `the intro theme changes here, from 1 to 2`. With episodes 2 and 3 swapped, there's none.

**3. `--prune` removes the file that an episode's skip file leads to, if a link on the way is in another folder.**

    mkdir -p tv/sub
    tmp/main --rate 8000 --channels 1 --edl tv b?.raw
    mv b1.raw new.raw
    ln -s ../b1.edl tv/sub/mid.edl
    ln -s sub/mid.edl tv/new.edl
    tmp/main --rate 8000 --channels 1 --edl tv --prune new.raw b?.raw

b1.edl should be kept, as it is behind a direct link. README.md says that pruning spares a file that an episode reaches by a link, and by rule 12 the episode has the same skip file with or without `--prune`. It printed `kept new.edl` and `removed b1.edl`, and tv/new.edl now leads nowhere.

**4. A theme that also closes the episode is called a recap.** In season d, two episodes open and close with the same music. There should be no recap. By NOTES.md, a recap is from an earlier episode's story, and isn't long sound that opens two episodes which have no intro. Episode 2 got `recap 0:12.736 to 1:11.104  from episode 1`, which is its theme. Without the closing music, there's none. It also happens to a new theme that's in only the last two of six episodes. Nothing is skipped.

### Known gaps that could hurt, for the owner to decide

README.md or NOTES.md names each of these, and each was seen. None gives a warning unless it says so.
- **Story is skipped where it first plays,** if three episodes share it and:
  - no theme outranks it. In three episodes with a 60-second theme, a 70-second scene was skipped in episode 1, and the theme there wasn't.
  - it's near the end of each. A 15-second scene was marked as credits, beside real credits that six episodes had.
  - two of them are parts of one episode that overlap by less than four fifths.
- **With `--min-episodes 2`** and no theme, a one-time recap and its source were both skipped.
- **Quiet talk is skipped.** Ten seconds of it, at a twentieth of its usual amplitude, were inside the theme's marker.
- **A logo can cost a theme its markers.** With a 13-second logo in 11 episodes, a 15-second theme in the first five got none, and the change to the next theme wasn't reported. SPEC.md asks for both.
- **A logo can make a new theme a recap.** With that logo marked in every episode, a theme that was in only two so far was reported as a recap.
- **One pipe that's cut short can remove the season's skip files.** With three episodes and one cut to 10 seconds, all three EDLs were listed as `removed`, and the exit code was 0.
- **`--prune` with too few episodes removes the others' skip files.** Given one of three, it removed all three, that one's too, and only warned that a marker needs 3 episodes.
- **If .intro-finder.json is lost,** skip files whose times are now wrong are `kept`, so they may skip story until they're deleted. Leftovers are kept too, which is the open question in NOTES.md.
- **A file that begins like an MP3 with no ID3 tag** gets "no markers", and isn't refused.

### What else was tried
- 500 drawn seasons with logos, one-time recaps, theme changes and missing themes, against where their parts really were. No story was marked.
- Loud talk of 1 to 3 seconds over a theme, story and pauses inside one, steady tones, chords and hum, copies, a double episode, a file of only the theme, and tiny files.
- 1,000 short episodes (19 s), three of five hours (1 s), and 24 that each have 10 minutes of one loop (14 s).
- Names that aren't UTF-8, have control characters or are too long, and renames that only change case.
- Skip files that are links, and hidden files that are damaged, or are links, pipes or folders.
- 173 real kills during an update and prune, each with a rerun, four runs at once on one folder, and a bad file among idle pipes.

Not tried: real recordings or players, disks that ignore case, an edit in the instant before a change, and denied permissions, since the review ran as root.
