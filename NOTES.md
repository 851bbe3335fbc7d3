# Notes

## Rules that must always hold
README.md gives the known exceptions to rules 1 and 2, and the limits of 6 and 7, under "Where sound alone can't tell". It says when a skip file is the program's own under "Skip files", with the one limit of rule 8, and gives that of rule 13 there too.

1. The skip button never skips story: a marker stays inside the stretch that matched.
2. A marker is written only for material that's in at least the set number of episodes, so a one-time recap never gets one.
3. An episode's markers never overlap.
4. An episode that matches nothing gets no marker.
5. The fast comparison gives exactly the bit distances that a plain one does, and finds every position that a plain one calls close.
6. A scene that the theme outranks is never skipped as an intro where it first plays, whatever either is joined to. That includes a scene beside a longer theme that's in just as many episodes.
7. Two cuts of one episode never both count toward a marker.
8. A file that the user made or edited is never changed or removed, unless it became the program's own.
9. A skip file that's written skips exactly its own episode's reported markers, and nothing else.
10. If a run is killed, every skip file is whole, old or new, and running it again finishes the job.
11. Pruning never touches a file that belongs to one of the run's episodes, a video or subtitle file, or a format that wasn't asked for.
12. With or without `--prune`, the episodes get the same markers and skip files.
13. Pruning never removes what an episode's skip file leads to.

## Other rules
- An intro starts in the first two fifths of an episode, and credits end in the last quarter. Sound that does both or neither is never marked.
- A match only counts toward a marker if it's an intro in both episodes, or credits in both. So a replayed cliffhanger isn't skipped.
- A marker also has to be in at least half as many episodes as its episode's main theme of that kind. That keeps out most scenes that a few episodes replay, and a short logo that only a few have. The main theme is the one whose length squared, times its episodes, is greatest.
- A marker is dropped unless that sound was chosen for a marker in the set number of episodes. So the rule above also protects a pilot that has no theme.
- With `--min-episodes 2`, sound that's in only two episodes could be a recap. So it's marked only if it's the longest of its kind, and the episode has nothing of that kind that's in more.
- An episode may have several markers of a kind. Where two would overlap, the longer is kept.
- A marker stops about a second short of each end of the shared sound. It gives up as much as another second at each end, which is 15 ticks of 64 ms, if it then lists more episodes and is still long enough. It leaves out any part that's talked over loudly for a second or more.
- Shared sound has to last about 3 seconds to match, whatever `--min-seconds` says.
- Silence and steady tones never match. A pause of up to 2 seconds inside a theme is bridged.
- Two files that each share more than four fifths of their sound are one episode, and silence counts neither way. The later is reported as a copy, isn't counted and gets no markers.
- Cuts are counted in the order given, and a file is passed over only for a cut that was counted. So with a double episode between its halves, both halves count.
- An earlier cut has a match's sound if it has all but half a second at each end. A recap lists a later cut too if that has more of it.
- In judging a first play, an episode has the markers of all its cuts, and is as early as its first cut that has that intro. So a cut that's named last doesn't have its own scene skipped. A sound that's outranked in one cut is outranked in the others.
- For the rule about joined sound, an earlier episode has a sound if it's anywhere in it, except as a preview. For the rule about outranking, the marker has to list that episode.
- What's left of a marker where part of it first plays keeps the whole marker's theme number.
- If a first play's commonest sound is in several pieces, each gets a marker.
- Beside a replay, up to a second of new sound counts as its edge, and is skipped with it.
- Intro themes and credits themes are each numbered from 1, in order of first appearance. A shortened theme keeps its number, in however many pieces it was cut.
- A theme change is reported at the first episode that has a marker for another theme and none for the current one. So a new theme that's in too few episodes for a marker isn't reported. A logo that usually comes with a longer theme counts as neither.
- Beside a sound that stays, the new sound has to be first heard after the old one, counting from the last change, and mustn't usually come with it. What stays is the longest of the episode's other markers. The old or the new sound may be longer than that.
- An episode has at most one change of each kind. A change of its longest sound comes first. Otherwise the old sound is the one that was heard last, and then the longest.
- A recap is sound from an earlier episode's story that starts in the first 5 minutes and the first two fifths, and doesn't open enough episodes to count as recurring. Clips up to 10 seconds apart are one recap, unless a marker is between them.
- A clip isn't reported as a recap if its match runs on into a marker. Nor is one that could be a theme: it's long enough for a marker, it starts in the first two fifths of both episodes, and neither has an intro.
- Of two credits markers that are equally long, the first says where previews begin. A preview in one cut is no recap's source in a later cut either.
- One bad file stops the run, and nothing is reported. A file is bad if it's empty, is a pipe that was already named, ends partway through a sample, or begins like a WAV, AIFF, FLAC, Ogg, Matroska, MP4, AU or CAF file, or an MP3 with an ID3 tag.
- With fewer files than `--min-episodes`, there are no markers, and a warning says why.
- A name is taken as it's written, spaces and all, and needn't be UTF-8. A byte order mark before the first is dropped. The names can't come from an episode's pipe.
- A link is kept even if it leads to the right bytes. An edit that's undone, byte for byte, leaves the file the program's own.
- Once a run has removed a skip file, or found it gone from an episode with no markers or while pruning, a file that's put back there is the user's.
- A skip folder that's really a file counts as not existing. If it's a folder that can't be opened or locked, each of its skip files fails.
- A hidden file that the user may not read counts as damaged.
- A name that the disk can't hold, such as one that's too long, is a failure only if its episode has markers.
- A skip file isn't written unless the program can first note that it's its own. If only the note after an action fails, the action is still reported, the hidden file is named on standard error, and the exit code is 3.
- Skip files are done before the report is printed, so they're done even if the report is lost.
- A dry run foresees a folder that can't be written, and exits as the run would. It can't foresee a full or failing disk.
- A folder is never a leftover, whatever its name. A link or a pipe can be one, and is kept. So is a file that the program has no record of, even if it can't be read.
- For the sake of rule 12, a file also belongs to an episode if the disk takes that episode's skip file name for it, as one that ignores accents may. And a leftover is kept if an episode's skip file, or a link on the way from it, is a link to a file of that name, in any folder or ASCII case. That covers the episode's files of both formats, in both folders.
- `--prune` never removes a leftover that isn't the program's own, including one that the hidden file has forgotten.
- On a disk that ignores case, a leftover may have been the program's own under several spellings. It's removed only if it holds what was last put there under each.
- A folder that can't be listed or locked for pruning is named on standard error, and the exit code is 3. Nor is anything pruned if an episode's skip file is a link through a folder that can't be entered, since it might lead to any leftover. That exits with 3 too.
