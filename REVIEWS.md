# Reviews

Bugs 2, 4, 5 and 6 have since been dealt with, within the limits that README.md gives, as have the gaps about a part's edges and a double click over the last word. Bugs 1, 3, 7 and 8 are open.

## 2027-01-08, at 8a2fe61

I ran the built program on synthetic recordings, and found three bugs.

Tried: 1,500 sittings of three scripts, comparing the middle part with the same speech in silence; 2,500 drawn sittings with parts, rounds of fixes and takes.txt passed back; badly written and extreme times; odd names and lengths; links, pipes, cut files, its own output as input, and three runs into one folder; and 2,500 lines with a reversed script, a tiny part, a wrong pin and `--min-gap 20ms`. Nothing panicked. The slowest run, reversed and with that gap, took 9 seconds.

Unless it says otherwise, each case has this script and `--rate 8000`. Times are in seconds. Speech is a 150 Hz tone that peaks at 6,000, and fades in and out over 50 ms. A double click is two 8 ms spikes of 30,000 that are 150 ms apart. The rest is silence.

    door: The door is locked.
    key: You found a key.
    quit: Do you want to quit?

### Bug 1. A double click far outside the part discards the good takes in it
- **Input:** The three lines are at 1–2.3, 3.3–4.4 and 10.4–11.7. Another script follows, with 40 takes of 1.5 seconds, one every 2.5 seconds from 15 to 114. The last is bad, and has a double click at 114.4. Pass `--to 13`.
- **Right answer:** Three clips and no discards, as it gives without that double click, or with silence after the part. The click is 40 takes and 100 seconds away. The ticket says that speech outside the part isn't counted among the discarded takes, and README.md that a part with a gap at each end gets what it would with silence around it.
- **It did:** "Wrote 0 clips for 3 lines. Discarded 1 take.", and exited with 1. takes.txt has all three as `# Discarded`.
- **Also:** Eight lines of 2 seconds with gaps of 3, followed after 1.5 seconds by 20 menu takes with gaps of 1 and then a double click, lose their last line. Of the 1,500 drawn sittings, 23 differed from the part in silence, all with scripts of two to five lines.

### Bug 2. A marked take that `--to` divides is used, with no warning
- **Input:** The first two lines are at 1–2.3 and 3.3–4.4. A bad take of quit is at 5.4–6.7 and 7.4–7.8, with a double click at 8.2. The retake is at 9.4–10.7. Pass `--to 7`.
- **Right answer:** No clip for quit, or at least a doubt. With no `--to`, the program discards both pieces. SPEC.md says that a marked take is never used, and README.md that a bad take that `--to` divides is discarded. The pause is 0.7 seconds, and the gaps between lines are 1. NOTES.md allows this after "a longer pause", but its rule 4 doesn't.
- **It did:** Saved 5.40 to 6.70 as quit.wav, printed "Discarded 0 takes. Nothing to check.", and exited with 0.

### Bug 3. One interruption costs a three-line script a good take
- **Input:** The three lines are at 1–2.3, 3.3–4.4 and 19.4–20.7, with no clicks and no options.
- **Right answer:** Three clips. There are three clean takes of the expected lengths, at least a second apart, as README.md asks. With a fourth line after them, all four get clips and there's nothing to check.
- **It did:** "No clip for door", listed its take as unused sound, and exited with 1.

### For the owner to decide
README.md or NOTES.md names each of these gaps. I saw each, and each exits with 0.
- **`--to` inside a good take loses its last word, with "Nothing to check."** quit is at 5.4–6.5 and 6.9–7.3, with `--to 7.05`. Its clip ends after the first piece. Should an edge that's in or close to speech always be listed?
- **`--from` inside the other script's last take puts that take's end in a clip, with "Nothing to check."** That take is at 1–3 and 3.4–3.7, with `--from 3.2`. Lines given as 4.4s, 1.1s and 1.3s are at 4.3–8.3, 9.3–10.4 and 11.4–12.7. The first clip begins with 3.40 to 3.70.
- **A bad take, a gap, an "oops" and a double click, with no retake, is used with "Nothing to check."** quit is at 5.4–6.7, the "oops" at 7.7–8.1 and the clicks at 8.5.
- **A loud echo can hide a double click.** With clicks at the very end of quit, and an echo that starts at 12,000 and fades over a second or so, quit.wav has the take and both clicks. It's listed only as much longer than expected.
- **A stereo recording isn't refused.** Every clip is at half speed, and is listed only for its length and its pauses.

## 2027-01-08, second review, at 9791ce9

The first review went mostly by parts and fixes, so this one went by what's taken for a click or for speech, by uneven gaps, and by saves that fail. I found five more bugs. All the recordings were synthetic, so I can't say how often a real voice would meet bugs 4, 5, 6 and 8.

Tried, with nothing wrong: 4,500 drawn sittings of 6 to 40 lines, with bad takes and gaps that are even, random or longer before long lines (6 of 85,926 lines got a wrong clip, each was listed, and none had a bad take; with the uneven gaps, 93 lines were listed as having no clip); rates from 11,025 to 768,000; extreme levels and gaps; scripts that aren't UTF-8; four signals during a save, and running again; limits on file size and open files; a recording that's edited, cut or replaced during a run; and 10,000 lines that are all alike, which took under 5 seconds. Hiss or an offset near the quiet level costs clips, but their lines are listed.

The script, rate, speech and double click are as in the first review. *The three takes* are at 1–2.3, 3.3–4.4 and 5.4–6.7.

### Bug 4. A sentence with two pops vanishes, and discards the good take before it
- **Input:** The three takes, peaking at 4,000, with `pick: Pick up the potion.` as the third line. Two of its "p"s pop: there's one 8 ms spike of 10,000 at 5.4, and one at 5.85. There's no double click.
- **Right answer:** Three clips, and a doubt about a click, as it gives with one pop or with `--click-db -6`. The speech runs between the pops, and for 0.85 seconds after them. NOTES.md only lets a word of up to 200 ms act as a double click.
- **It did:** Gave key and pick no clips, said "Discarded 1 take.", and exited with 1. The third take is in neither takes.txt nor the list, and the list mentions no click. A pin of either take is refused.
- **Also, with no warning:** Add "You will need it when you reach the dragon in the northern cave." to that line. The third take has no pops, and has a double click at 7.1. The retake is at 8.3–9.6 and 10.3–14.3, with pops at 8.3 and 8.75. The clip is just 10.30 to 14.30, without its first sentence, with "Nothing to check." and exit code 0.

### Bug 5. A short word that starts abruptly is lost, with no warning, even if it's pinned
- **Input:** The first two takes, and `up: Up, to the tower.` as the third line. "Up" is at 5.4–5.58, as loud as the other speech, but with fades of 5 ms. The rest is at 5.85–6.9.
- **Right answer:** A clip of 5.40 to 6.90, as it gives with fades of 50 ms, or at least a doubt. NOTES.md ignores a lone sound if it's under 60 ms, or less than about 10 dB above the quiet level. This one is 180 ms, and 25 dB above.
- **It did:** Saved 5.85 to 6.90, printed "Nothing to check.", and exited with 0. The word isn't in takes.txt. The fix `up: 5.4 to 6.9` gives "Applied 1 fix." and the same clip, and `--min-gap 900ms` doesn't help. Such a word at a line's end is lost too.

### Bug 6. A brief rustle just before the double click lets the marked take be used, with no warning
- **Input:** The three takes, a rustle at 7.5–7.6 that's like speech but peaks at 1,200, and a double click at 7.63. There's no retake.
- **Right answer:** No clip for quit, as it gives with the double click 30 ms sooner. A marked take is never used, and README.md calls a soft sound of under 300 ms that runs into the clicks a rustle. This isn't the known gap of an "oops": nothing is said, and the user pauses before clicking, as README.md asks.
- **It did:** Discarded only the rustle, saved the marked take as quit.wav, printed "Discarded 1 take. Nothing to check.", and exited with 0.

### Bug 7. A menu that's read briskly after a slow story gets no clips
- **Input:** 60 lines, s1 to s60, of "The door is locked. Find the key.", and then 40, m1 to m40, of "New game". From 1 second on, each of the first lasts 2.3 and has a gap of 5 after it, and each of the rest lasts 0.7 and has a gap of 1. There are no clicks and no options.
- **Right answer:** 100 clips, as it gives with gaps of 4 in the story. There are 100 clean takes of the expected lengths, and the menu has just the gap that README.md asks for.
- **It did:** "No clips for 39 lines", from m1 to m39, listed 65.3 seconds as unused sound, and exited with 1. Pinning m1, m20 and m40 still leaves 35 without. Eight drawn sittings with lines of varied lengths each lost 39 too. Unlike bug 3, this needs neither a short script nor an interruption.

### Bug 8. A faint breath between the two clicks undoes a double click
- **Input:** The three takes, clicks at 7.1 and 7.55, and a retake at 8.6–10. A breath at 7.2–7.45 peaks at 600, with fades of 10 ms, which is too faint to be speech.
- **Right answer:** The third take is discarded, and quit gets the retake. README.md asks for two clicks within half a second, and NOTES.md says that clicks within 600 ms make one marker.
- **It did:** Saved the marked take as quit.wav, left the retake unused, and exited with 0. The clip is listed as having a click.

### For the owner to decide
I saw each of these. README.md or NOTES.md names the first three.
- **A double click over the last word is missed, with "Nothing to check."** With the three takes and a double click at 6.5, quit.wav has the bad take and both clicks, which are five times as loud as the voice. Should loud clicks in a clip always be listed?
- **A whispered first word is lost, with "Nothing to check."** quit has a word at 5.4–5.8 that peaks at 800, and the rest at 6.05–7.1. So is a whispered last word after a pause of 0.6 seconds.
- **README.md's way "to leave nothing to judge" can still discard a good take.** Eight lines of 1.3 seconds have gaps of 5, but a bad take comes 2 seconds after the fourth. With `--min-gap 1.5s`, the fourth is discarded too, and is listed as having no clip.
- **With `--fixes` given twice, the first file is ignored without a word.** With `quit: none` in the first and a pin of door in the second, quit gets a clip. Someone who keeps a file for each round loses the earlier rounds. Should that be refused?
- **An empty folder that's shared with a group stops being shared.** Its mode went from 2775 to 755. A private folder stays private.
