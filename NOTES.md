# Notes

## Rules that must always hold
These hold for every run, whatever its fixes or its part.

1. No cut lands in a sound: cuts fall only in quiet stretches.
2. Each clip is an exact slice of my recording.
3. Clips follow the order of my script, and never overlap.
4. A take that I marked with a double click is never used, even in a room that echoes. Where the rule for soft sounds or for short lines keeps speech that I may have marked, its clip is listed. A pin may rescue pieces that were only judged to begin a bad take, but never the piece that the double click marks.
5. The fast scan finds the same quiet and loud runs as a plain one.
6. Every line of my script either gets a clip or is listed as having none.
7. None of my files is overwritten, and I never get half a folder of clips.
8. Every fix is obeyed exactly, or the run is refused.
9. Passing a run's takes.txt back as the fixes, with the same recording, script and options, gives the same clips, byte for byte.
10. A take that I recorded outside the part that `--from` and `--to` give is never used.

## Other rules
These are the ones that neither SPEC.md nor README.md gives.

### Files
- Any of Unicode's line breaks ends a line of the script or the fixes.
- Names may have letters, digits, hyphens and underscores, and have to differ by more than case.
- The folder can't be a link or `.`, and the folder above it has to exist.
- A recording is refused if it's a WAV file or a pipe, has an odd number of bytes, or changes during the run. Other formats, stereo and a wrong `--rate` aren't detected.

### Sounds and cuts
- A quiet stretch is at least 20 ms of quiet samples, or the quiet at either end of the recording.
- A sound that stands alone is ignored if it's shorter than 60 ms, or less than about 10 dB above the quiet level.
- A clip keeps up to 100 ms of quiet before its speech and 200 ms after, but never more than half the way to the next sound.
- If the recording starts or stops in speech, the clip runs to that end, and is listed as doubtful.

### Clicks
- A click peaks within 10 ms, and lasts at most 200 ms unless the rest is a softer echo. A sound that keeps its loudness casts no doubt, however long or loud it is.
- Clicks that start within 600 ms of each other make one double click, however many there are, unless a separate sound of over 200 ms comes between them.
- Sounds of up to 200 ms between two loud clicks are taken for a rattle, unless speech runs on after the second. So a short word with a loud pop at each end acts as a double click.
- A double click may come in the echo of the bad take, or after a rustle. It then counts if no loud speech follows within 200 ms.
- `--click-db` is the only cure for a loud echo. If the echo stays within 6 dB of that level, two clicks blur into one sound, and the marked take can be used with no warning.
- A soft sound that runs into a double click is judged by what it has before the first click. Its last 10 ms don't count toward its loudness, since the click may be rising.
- A second double click with no speech since the first discards nothing more.
- The speech after a pop has to begin within 200 ms. A short word that begins with a pop is speech if it keeps its loudness after that, and is listed as a longer one is.

### Matching
- The speaker's pace is only measured if at least five lines with no given length have takes. If a longer script has fewer than five takes in all, the best of four set paces is used.
- If a line is read twice with no click, the take that fits better is normally used, and the other is listed as unused sound.
- A good take just before a bad one may be discarded with it, if the gap between them is unusually short, or if it's far from the length of a line that's expected to take over a second. Its line is then listed as having no clip.
- A *short line* is expected to take at most a second, at the speaker's pace. If it would have no clip, it keeps speech in its place that would be discarded from across a gap, and is listed with "A different choice of pauses fits nearly as well." If gaps divide that speech, each short line in turn gets the first stretch that isn't much too long, or else the first.
- No take is too long for a short line to keep. So if one is skipped, and the next line's bad take has a full gap before its end, the short line gets the start of that take. The clip is listed, and the exit code is 0.
- Only a take that would be discarded is given back. A very quick word can be taken for the end of the line before it, even across a full gap, and its own line is then listed as having no clip.

### The list
- A single loud click, or a pair that's up to 12 dB too soft, discards nothing, but makes the clip before it doubtful. A soft pair can go unnoticed in a room that echoes.
- A clip isn't listed merely for being just before a discard. So a whole bad take, a gap, an "oops" and a double click, with no retake, can be used with no warning.
- Speech that's discarded with a bad take is also listed as unused sound, if the pause after it looks like a gap between lines.
- A clip is listed if a sound that's ignored for being too soft begins at most 500 ms after the clip's last sound, and lasts at least 250 ms. Sounds that are closer than both 200 ms and `--min-gap` count as one, from the first's start to the last's end, but lip smacks alone don't count.
- A clip's last two doubts are that one, and then the one about speech outside the part. No doubt changes a clip or the exit code.

### Fixes
- A time in a fix is digits, with any number of decimals after a point. It may be past the recording's end. The words `to`, `none` and `drop` are in lower case, and `drop:` with a colon is a line's name.
- A range has a piece's middle even if that's exactly at one of its ends. So does the part.
- Only the first line of the fixes that's at fault is reported. Each fix counts as applied, even if it changes nothing.
- Between pins, lines are matched at the pace and the gap that the whole part has with no fixes. If too few takes are left there, and their lengths don't settle it, the lines just before the pin go without.
- Dropped speech doesn't count as a pause. Whether a bad take runs across it is judged by the longest real pause there.
- A bad take can't run across a pin. Its pieces before the pin are matched afresh, or listed as unused.
- `NAME: none` doesn't drop any speech, so another line may get the take that the line had.

### Parts
- A piece that sticks out of the part too far is listed as left out, if the part has its middle or lies wholly within it. It isn't in takes.txt.
- Clicks, echoes, rustles and soft sounds count for the speech beside them even from outside the part, and a clip's quiet may reach outside it. A double click in the part that marks speech before the part discards nothing in it.
- The part's last piece is judged to be in a bad take if speech goes on from it to a double click, with no pause that looks like a gap between the part's lines. What the part has of that take is discarded, and counted. A pin can rescue it, and a drop leaves it discarded. After a longer pause, the bad take is judged to begin outside.
- Any other take that the part's edge divides at a pause of at least `--min-gap` is matched by its pieces in the part.
- Any clip can get the doubt about speech outside the part, and from any piece that isn't in the part, even a marked one.
