# Notes

## Open questions
- SPEC.md doesn't say what "raw audio" is. It's taken as signed 16-bit little-endian samples with no header, at a rate and a channel count that the user gives.
- SPEC.md doesn't name a media server or a marker format, so the markers are printed as text or JSON.
- A recap is reported, and never gets a marker, since it's found in too few episodes. Should the owner be able to skip recaps too?

## Rules that must always hold
1. The skip button never skips story: a marker stays inside the stretch that matched.
2. A marker is written only for material that's in at least the set number of episodes, so a one-time recap never gets one.
3. An episode's markers never overlap.
4. An episode that matches nothing gets no marker.
5. The fast comparison gives exactly the bit distances that a plain one does.
