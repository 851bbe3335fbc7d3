# Notes

## Rules that must always hold
README.md gives the known exceptions, under "When it can skip story" and "When it can cost you a file".

1. The skip button never skips story: a marker stays inside the stretch that matched.
2. A marker is written only for material that's in at least the set number of episodes, where copies and cuts of one episode count once. So a one-time recap never gets one, and nor does an episode that matches nothing.
3. An episode's markers never overlap.
4. The fast comparison gives exactly the bit distances that a plain one does, and finds every position that a plain one calls close.
5. A scene that the theme outranks is never skipped as an intro where it first plays, whatever either is joined to. That includes a scene beside a longer theme that's in just as many episodes.
6. A file that the user made or edited is never changed or removed, unless it became the program's own.
7. A skip file that's written skips exactly its own episode's reported markers, and nothing else.
8. If a run is killed, every skip file is whole, old or new, and running it again finishes the job.
9. Pruning never touches an episode's markers, its skip files or what those lead to. Nor does it touch a video, a subtitle file or a format that wasn't asked for.

## Other rules

### Markers
- Shared sound has to last about 3 seconds to match, whatever `--min-seconds` says. Silence and steady tones never match, but a pause of up to 2 seconds is bridged.
- An intro starts in the first two fifths of an episode, and credits end in the last quarter. Sound that does both or neither is never marked, and a match only counts if it's the same kind in both episodes.
- A marker has to be in at least half as many episodes as its episode's main theme of that kind, which is the one whose length squared, times its episodes, is greatest. Its sound also has to be chosen for a marker in the set number of episodes.
- With `--min-episodes 2`, sound that's in only two episodes is marked only if it's the longest of its kind, and the episode has nothing of that kind that's in more.
- An episode may have several markers of a kind. Where two would overlap, the longer is kept.
- A marker stops about a second short of each end of the shared sound. It gives up as much as another second at each end if it then lists more episodes and is still long enough. It leaves out any part that's talked over loudly for a second or more.

### First plays
- A marker ranks by its commonest part that's long enough for a marker. Pieces are one sound if the same episodes have them, in the same order and never further apart.
- The rule for outranking: an intro that lists no earlier episode is left out if more than half of its episodes, counting its own, have an intro of another theme that outranks it.
- The rule for joined sound: an intro's sound isn't skipped if it's joined to sound that outranks it and is long enough for a marker, unless an earlier episode has it anywhere but in a preview. Sounds are joined if one marker covers both in any episode. If the better one is in more episodes, it's enough that one cuts straight to the other, or that they have one theme number.
- Each piece that's left gets a marker with its own count and the whole marker's theme number. Beside a replay, up to a second of new sound is skipped with it. The rest of the report goes by the markers as they were chosen, so the replays still count the first play.

### Copies and cuts
- Silence counts neither way in judging them. The later of two copies is reported as one, isn't counted and gets no markers. Cuts aren't reported. What they share is no marker and no recap, but each gets what it earns from the other files.
- Elsewhere, cuts are counted in the order given, and a file is passed over only for a cut that was counted and has all of that sound but half a second at each end. A double episode is a cut of each of its halves, and a file that's nearly all theme is a cut of every episode with that theme, but those aren't cuts of each other.
- For first plays, an episode has the markers of all its cuts, and is as early as its first cut that has that intro. A sound that's outranked in one cut is outranked in the others.

### Themes
- Intro themes and credits themes are each numbered from 1, in order of first appearance. Two markers have one number if they share more than half of the shorter, and the pieces of a shortened theme add up.
- An episode has at most one change of each kind, and only sound that has a marker counts. The main sound changes at the first episode that lacks it and has another as its longest. A logo that usually comes with a longer theme counts as neither.
- Otherwise, a sound may change beside one that stays, which is the longest of the episode's other markers. Both have to be at least half as long as that. The new one has to be first heard after the old one, counting from the last change, and mustn't usually come with it. The old one is the one that was heard last, and then the longest.

### Recaps
- A recap is sound from an earlier episode's story that starts in the first 5 minutes and the first two fifths, and doesn't open enough episodes to count as recurring. Clips up to 10 seconds apart are one recap, unless a marker is between them.
- A clip is no recap if its match runs on into a marker, or its source is a preview. Nor is it one if it could be a theme: it's long enough for a marker, it starts in the first two fifths of both episodes, and neither has an intro.
- A preview is what follows an episode's longest credits marker, or the first of two that are equally long. A preview in one cut is no source in a later cut either.

### Input
- One bad file stops the run. A file is bad if it's empty, is a pipe that was already named, ends partway through a sample, or begins like a WAV, AIFF, FLAC, Ogg, Matroska, MP4, AU or CAF file, or an MP3 with an ID3 tag.
- With fewer files than `--min-episodes`, a warning says why there are no markers.
- `--names` has one name for each episode, and none may end in a slash. A name is taken as it's written, and needn't be UTF-8, but empty lines, a CR at a line's end and a byte order mark are dropped. The list may be a pipe, if it isn't an episode's.
- Skip files are refused if their folder is missing or is a file, if two episodes would have the same ones apart from ASCII case, or if an episode is a pipe and there's no `--names`.

### Skip files
- A skip file's name drops its episode's folders and last extension. A leading dot starts no extension.
- A link or a folder is kept, even a link to the right bytes. An edit that's undone leaves a file the program's own. Once a run has removed a file, or found it gone from an episode with no markers or while pruning, one that's put back is the user's.
- Runs take turns at a folder by locking it. If it can't be opened or locked, each of its skip files fails. A file that fails has no action, and a name that the disk can't hold only fails if its episode has markers.
- A hidden file that the user may not read counts as damaged. A skip file isn't written unless the program can first note there that it's its own. If only the note after an action fails, the action is still reported, and the exit code is 3. A rerun clears up any other hidden file that a killed run left.
- Skip files are done before the report is printed, so they're done even if the report is lost.
- A dry run foresees a folder that can't be written, and exits as the run would. It can't foresee a full or failing disk.

### Pruning
- A leftover is anything but a folder that has exactly the format's ending, and has no episode's skip file name, whether or not that episode has markers. Names ignore ASCII case, and any other spelling that the disk ignores. Subfolders aren't searched. Leftovers are listed after the episodes' files, in the order of their names' bytes.
- A leftover that the program has no record of is kept, even if it can't be read. So is one if an episode's skip file of either format, in either folder, leads to it or through a link to its name, in any folder or ASCII case. One that was the program's own under several spellings is removed only if it holds what was last put there under each.
- A leftover that can't be removed fails as a skip file does. A folder isn't pruned at all if it can't be listed or locked, or if an episode's link passes through a folder that can't be entered. That's named on standard error, and the exit code is 3.
