# Notes

## Open questions
- Which speech does a click within a clip have to be twice as loud as? The ticket says "that speech". I took it to be the speech within 200 ms of the click, so that a shout elsewhere in the take doesn't hide it. Would you rather have it go by the whole clip, which lists fewer?
- Is it enough that a real double click is sometimes taken for pops? By loudness, an echo that throbs looks like syllables, and so can a rough one that a retake starts in. Rule 4 outranks the rule for pops, so speech that only fades counts as an echo. In those two cases the bad take can still be kept, as README.md says.

## Rules that must always hold
1. No cut lands in a sound: cuts fall only in quiet stretches.
2. Each clip is an exact slice of my recording.
3. Clips follow the order of my script, and never overlap.
4. A take that I marked with a double click is never used, even in a room that echoes. Where the rule for soft sounds or for short lines keeps speech that I may have marked, its clip is listed. A pin may rescue pieces that were only judged to begin a bad take.
5. The fast scan finds the same quiet and loud runs as a plain one.
6. Every line of my script either gets a clip or is listed as having none.
7. None of my files is overwritten, and I never get half a folder of clips.
8. Every fix is obeyed exactly, or the run is refused.
9. No fix can cut into a sound, put clips out of order, or use speech that a double click marks.
10. Passing a run's takes.txt back as the fixes, with the same recording, script and options, gives the same clips, byte for byte.
11. A take that I recorded outside the part that `--from` and `--to` give is never used.
12. Without those options, the part is the whole recording, and no rule about parts changes any answer or file.

## Other rules
- Raw samples are one channel of signed 16-bit little-endian numbers, with no header.
- A line's expected length comes from its words and the speaker's pace, unless the script gives a length.
- A double click comes after the bad take, and only marks its end. The speech back to the last pause of at least `--min-gap` is always discarded. Whether the take began before that pause is judged from the pauses and the lines' lengths.
- A clip isn't listed merely for being just before a discard, but only if the next piece is marked and may be a rustle. That piece counts even from outside the part. So a whole bad take, a gap, an "oops" and a double click, with no retake, can be used with no warning.
- `--click-db` is the only cure for a loud echo. If the echo stays within 6 dB of that level, two clicks blur into one sound, and the marked take can be used with no warning.
- A quiet stretch is at least 20 ms of quiet samples, or the quiet at either end of the recording.
- A clip keeps up to 100 ms of quiet before its speech and 200 ms after, but never more than half the way to the next sound.
- If the recording starts or stops in speech, the clip runs to that end, and is listed as doubtful.
- A click peaks within 10 ms, and lasts at most 200 ms unless the rest is a softer echo. A sound that keeps its loudness is no click, so it casts no doubt either, however long or loud it is. Clicks that start within 600 ms of each other make one marker, however many there are.
- A double click may come in the echo of the bad take, or after a rustle. It then counts if no loud speech follows within 200 ms.
- A soft sound that runs into a double click is speech if it lasts at least 300 ms before the first click, and that part is loud enough to be speech alone. Its last 10 ms don't count toward loudness, since the click may be rising. It's then the end of the bad take, and a clip that has the last speech before it is listed as having a click. Anything shorter or softer is a rustle, so the speech before it is discarded.
- A second double click with no speech since the first discards nothing more.
- A single loud click, or a pair that's up to 12 dB too soft, discards nothing, but makes the clip before it doubtful. A soft pair can go unnoticed in a room that echoes.
- Sounds of up to 200 ms between two loud clicks are taken for a rattle, unless speech runs on after the second. So a short word with a loud pop at each end acts as a double click.
- The speech after a pop has to begin within 200 ms. A short word that begins with a pop is speech if it keeps its loudness after that, and is listed as a longer one is.
- A sound that stands alone is ignored if it's shorter than 60 ms, or less than about 10 dB above the quiet level.
- A clip is listed if a sound that's ignored for being too soft begins at most 500 ms after the clip's last sound, and lasts at least 250 ms. Pieces that are closer than both 200 ms and `--min-gap` make one sound, from the first's start to the last's end, but lip smacks alone don't count. That doubt comes after all but the one about speech outside the part, and changes neither the clip nor the exit code.
- A good take just before a bad one may be discarded with it, if the gap between them is unusually short, or if it's far from the length of a line that's expected to take over a second. Its line is then listed as having no clip.
- A line that's expected to take at most a second, at the speaker's pace, and that would have no clip, keeps speech in its place that would be discarded from across a gap. Its clip is listed with "A different choice of pauses fits nearly as well." If gaps divide that speech, each such line in turn gets the first piece that isn't much too long, or else the first.
- No take is too long for such a line to keep. So if a short line is skipped, and the next line's bad take has a full gap before its end, the short line gets the start of that take. The clip is listed, and the exit code is 0.
- Only a take that would be discarded is given back. A very quick word can be taken for the end of the line before it, even across a full gap, and its own line is then listed as having no clip.
- If a line is read twice with no click, the take that fits better is normally used, and the other is listed as unused sound.
- Speech that's discarded with a bad take is also listed as unused sound, if the pause after it looks like a gap between lines.
- The speaker's pace is only measured if at least five lines with no given length have takes. If a longer script has fewer than five takes in all, the best of four set paces is used.
- Any of Unicode's line breaks ends a line of the script or the fixes.
- Names may have letters, digits, hyphens and underscores, and have to differ by more than case.
- The folder can't be a link or `.`, and the folder above it has to exist.
- A recording is refused if it's a WAV file or a pipe, has an odd number of bytes, or changes during the run. Other formats, stereo and a wrong `--rate` aren't detected.
- Every run saves takes.txt, which accounts for each piece of speech in the part and each line of the script.
- A fix pins a line to pieces, gives it none, or drops pieces. A range picks the pieces whose middles lie in it, ends included.
- A time in a fix is digits, with any number of decimals after a point. It may be past the recording's end. The words `to`, `none` and `drop` are in lower case, and `drop:` with a colon is a line's name.
- Only the first line of the fixes that's at fault is reported. Each fix counts as applied, even if it changes nothing.
- Between pins, lines are matched at the pace and the gap that the whole part has with no fixes. If too few takes are left there, and their lengths don't settle it, the lines just before the pin go without.
- Dropped speech doesn't count as a pause. Whether a bad take runs across it is judged by the longest real pause there.
- A bad take can't run across a pin. Its pieces before the pin are matched afresh, or listed as unused.
- `NAME: none` doesn't drop any speech, so another line may get the take that the line had.
- A piece is in the part if its middle is, ends included, and it sticks out by at most 0.1 seconds, as with a range in the fixes. So times can be copied from takes.txt.
- A piece that sticks out further is listed as left out, if the part has its middle or lies wholly within it. It isn't in takes.txt, and no fix can pick it.
- Clicks, echoes and soft sounds count for the speech beside them even from outside the part, and a clip's quiet may reach outside it. A double click in the part that marks speech before the part discards nothing in it.
- The part's last piece is judged to be in a bad take if speech goes on from it to a double click, with no pause that looks like a gap between the part's lines. What the part has of that take is discarded, and counted. A pin can rescue it, and a drop leaves it discarded. After a longer pause, the bad take is judged to begin outside.
- Any other take that the part's edge divides at a pause of at least `--min-gap` is matched by its pieces in the part. The doubt about speech outside the part comes after a clip's others. Any clip can get it, and from any piece that isn't in the part, even a marked one.
