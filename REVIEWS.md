# Reviews

## 2027-01-08, at 8a2fe61

I ran the built program on synthetic recordings, and found three bugs.

Tried: 1,500 sittings of three scripts, comparing the middle part with the same speech in silence; 2,500 drawn sittings with parts, rounds of fixes and takes.txt passed back; badly written and extreme times; odd names and lengths; links, pipes, cut files, its own output as input, and three runs into one folder; and 2,500 lines with a reversed script, a tiny part, a wrong pin and `--min-gap 20ms`. Nothing panicked. The slowest run, reversed and with that gap, took 9 seconds.

Unless it says otherwise, each case has this script and `--rate 8000`. Times are in seconds. Speech is a 150 Hz tone that peaks at 6,000, and fades in and out over 50 ms. A double click is two 8 ms spikes of 30,000 that are 150 ms apart. The rest is silence.

    door: The door is locked.
    key: You found a key.
    quit: Do you want to quit?

### Bug 1. A double click far outside the part discards the good takes in it
- **Input:** The three lines are at 1–2.3, 3.3–4.4 and 10.4–11.7. Another script follows, with 40 takes of 1.5 seconds, one every 2.5 seconds from 15 to 114. The last is bad, and has a double click at 114.4. Pass `--to 13`.
- **Right answer:** Three clips and no discards, as it gives without that double click, or with silence after the part. The click is 40 takes and 100 seconds away. The ticket says that speech outside the part isn't counted among the discarded takes, and README.md that a part with a gap at each end gets what it would with silence around it.
- **It did:** "Wrote 0 clips for 3 lines. Discarded 1 take.", and exited with 1. takes.txt has all three as `# Discarded`.
- **Also:** Eight lines of 2 seconds with gaps of 3, followed after 1.5 seconds by 20 menu takes with gaps of 1 and then a double click, lose their last line. Of the 1,500 drawn sittings, 23 differed from the part in silence, all with scripts of two to five lines.

### Bug 2. A marked take that `--to` divides is used, with no warning
- **Input:** The first two lines are at 1–2.3 and 3.3–4.4. A bad take of quit is at 5.4–6.7 and 7.4–7.8, with a double click at 8.2. The retake is at 9.4–10.7. Pass `--to 7`.
- **Right answer:** No clip for quit, or at least a doubt. With no `--to`, the program discards both pieces. SPEC.md says that a marked take is never used, and README.md that a bad take that `--to` divides is discarded. The pause is 0.7 seconds, and the gaps between lines are 1. NOTES.md allows this after "a longer pause", but its rule 4 doesn't.
- **It did:** Saved 5.40 to 6.70 as quit.wav, printed "Discarded 0 takes. Nothing to check.", and exited with 0.

### Bug 3. One interruption costs a three-line script a good take
- **Input:** The three lines are at 1–2.3, 3.3–4.4 and 19.4–20.7, with no clicks and no options.
- **Right answer:** Three clips. There are three clean takes of the expected lengths, at least a second apart, as README.md asks. With a fourth line after them, all four get clips and there's nothing to check.
- **It did:** "No clip for door", listed its take as unused sound, and exited with 1.

### For the owner to decide
README.md or NOTES.md names each of these gaps. I saw each, and each exits with 0.
- **`--to` inside a good take loses its last word, with "Nothing to check."** quit is at 5.4–6.5 and 6.9–7.3, with `--to 7.05`. Its clip ends after the first piece. Should an edge that's in or close to speech always be listed?
- **`--from` inside the other script's last take puts that take's end in a clip, with "Nothing to check."** That take is at 1–3 and 3.4–3.7, with `--from 3.2`. Lines given as 4.4s, 1.1s and 1.3s are at 4.3–8.3, 9.3–10.4 and 11.4–12.7. The first clip begins with 3.40 to 3.70.
- **A bad take, a gap, an "oops" and a double click, with no retake, is used with "Nothing to check."** quit is at 5.4–6.7, the "oops" at 7.7–8.1 and the clicks at 8.5.
- **A loud echo can hide a double click.** With clicks at the very end of quit, and an echo that starts at 12,000 and fades over a second or so, quit.wav has the take and both clicks. It's listed only as much longer than expected.
- **A stereo recording isn't refused.** Every clip is at half speed, and is listed only for its length and its pauses.
