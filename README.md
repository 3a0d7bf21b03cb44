# Voice Session Splitter

This command is for people who record hundreds of spoken prompts for an audio game in one sitting. It splits the recording into a named WAV clip for each line of the script, and leaves out any take that you marked with a double click. Then it lists the doubtful matches, in sentences that suit a screen reader.

## A first run

Build the program, from the top of this project:

    stet build -o tmp/voice-split

Then make a script of two lines, and a recording in which beeps stand for speech. This needs Python 3.

    cd tmp
    cat > script.txt <<'END'
    new_game: New game
    door_locked: The door is locked. Find the key.
    END
    python3 - > session.raw <<'END'
    import math, struct, sys

    def beep(seconds, peak=6000):
        samples = (round(peak * math.sin(at / 20)) for at in range(round(seconds * 48000)))
        return b"".join(struct.pack("<h", sample) for sample in samples)

    def pause(seconds):
        return beep(seconds, 0)

    click = beep(0.01, 30000)
    bad_take = beep(1) + pause(0.3) + click + pause(0.18) + click
    for take in [beep(0.7), bad_take, beep(2.3)]:
        sys.stdout.buffer.write(pause(0.6) + take + pause(0.6))
    END

The recording has the first line, a bad take of the second that ends in a double click, and then a good take. Split it:

    ./voice-split session.raw script.txt clips --rate 48000

It prints:

    Wrote 2 clips for 2 lines. Discarded 1 take.
    Nothing to check.

The new folder clips has new_game.wav and door_locked.wav, and a copy of that list in doubts.txt. It also has takes.txt, which says in seconds where the speech is:

    new_game: 0.60 to 1.30
    # Discarded 2.50 to 3.50
    door_locked: 5.20 to 7.50

## Recording a session

Write a script with one prompt on each line: a name, a colon and the words.

    # Lines like this one are skipped.
    new_game: New game
    door_locked: The door is locked. Find the key.
    dragon_roar (3.5s): Raaargh!

A line's length is estimated from its words and your pace. Where the words are no guide, give the length in parentheses.

Read the lines in order, and wait a second or so between them. Keep those gaps even. If a take goes wrong, stop, make two loud, sharp clicks within half a second, wait as you would between lines, and read the whole line again. Pause before you click, since speech that runs into the clicks can hide them, and clicks in the middle of speech discard nothing.

Export the recording as raw samples: one channel, signed 16-bit, little-endian, with no header.

## Splitting it

    voice-split RECORDING SCRIPT FOLDER --rate HZ

The folder has to be new or empty, and `--rate` is the recording's number of samples a second. The exit code is 0 if every line has a clip, 1 if the folder was written but some lines have none, 2 for bad input, and 3 if the folder couldn't be saved.

The list has an item for each line with no clip, each clip that you should listen to, and any speech that wasn't used. An item reads like this:

    Item 1. Check dragon_roar, script line 4, at 9 seconds. It is much shorter than expected. The words are: Raaargh!

Three options tune the splitting, and are shown here with their defaults. Levels are in decibels from full scale.

- `--quiet-db -40` is the level up to which a sample is quiet. Raise it if the room is noisy or clips include breaths, and lower it for whispers. A clip is listed if a soft sound just after it was left out, which may be a whispered word or only a long breath.
- `--click-db -12` is the level that both clicks have to reach. Set it above your voice and the clicks' echo if you can: raise it if you're told of clicks that you didn't make, or if loud ones are missed in a room that echoes.
- `--min-gap 250ms` is the shortest pause that may separate two takes.

A *piece* is speech that no double click or pause of `--min-gap` divides. A double click discards the piece before it. If the bad take had a longer pause inside it, its start is judged from the pauses and the script. To leave less to judge, wait two seconds between takes, keep pauses within one to about a second, and pass `--min-gap 1.5s`.

The program goes by loudness and timing, and doesn't know the words. [Limits](#limits) says where that can go wrong.

## Correcting it

You can correct wrong matches with a file of fixes. Suppose that you skipped "South" in a menu, so the names after it have shifted in takes.txt:

    north: 0.30 to 0.80
    south: 2.10 to 2.70
    east: 4.10 to 4.80
    west: none

You hear that south.wav says "East". Say so in a file, such as fixes.txt:

    # This was the first wrong clip.
    east: 2.10 to 2.70

Then split the recording again, into a new folder:

    voice-split menu.raw menu.txt clips2 --rate 48000 --fixes fixes.txt

The other lines are matched afresh around your fixes, so west is now right too. The list says which clips to hear again:

    Wrote 3 clips for 4 lines. Discarded 0 takes. Applied 1 fix.
    3 items to check.
    Item 1. No clip for south, script line 2. The words are: South
    Item 2. Check north, script line 1, at the start. A different choice of pauses fits nearly as well. The words are: North
    Item 3. Check west, script line 4, at 4 seconds. A fix changed it. The words are: West
    End of list.

For another round, add to the same file. It has one fix on each line, in any order. Decimals are optional, and names ignore case. A range picks the pieces whose middles lie in it.

- `door: 2.10 to 4.40` pins the line to just those pieces. It can rescue pieces that were only judged to begin a bad take, but not one that a double click marks. Its clip is only listed for a click, an echo, the recording's ends or a soft sound.
- `south: none` gives the line no clip.
- `drop 5 to 6` keeps those pieces out of every clip, and out of the list. No clip can run across them.

If you read a line twice, drop the spare take rather than pinning the other. A pin leaves the spare take in play, so it's still listed as unused, or may be given to another line.

In takes.txt, a clip of several pieces is followed by a line like `# Piece 2.10 to 3.00` for each. Every other piece has a line that begins with `# Discarded`, `# Unused` or `drop`. You can pass the whole file back as the fixes, and get the same clips. But that fixes every line, so in a copy that you edit, delete those that should be matched afresh.

If a fix can't be obeyed, or clashes with another, you're told its line and why, nothing is written, and the exit code is 2. A time can't be inside a piece and over 0.1 seconds from both its ends. To divide a piece, lower `--min-gap`.

## Splitting just one part

If you read several scripts in one sitting, say where each one is. Here the story ends, and the menus begin, 95.25 seconds in:

    voice-split sitting.raw story.txt story --rate 48000 --to 95.25
    voice-split sitting.raw menus.txt menus --rate 48000 --from 95.25 --to 300

`--from` and `--to` are in seconds, and default to the recording's start and end. A `--to` past the end means the end. The exit code is 2 if a time is badly written, or `--from` isn't before both `--to` and the recording's end.

Only the speech in the part is matched, used to judge your pace and gaps, listed, counted and put in takes.txt. Every time there and in the fixes still counts from the recording's start, and a fix can only pick speech in the part. A pin is refused if its range also has the middle of a piece that isn't in the part, while a drop just ignores that piece.

Choose times in the gaps between takes. Speech is never cut. A piece is in the part if its middle is, and it runs at most 0.1 seconds outside. If it runs further, it's left out, and you're told so if most of it was inside. A double click after `--to` still discards the take before it.

An edge may also fall in a pause within a take. So a clip is listed if speech that isn't in the part ends less than a second before it, or begins less than a second after, unless you've pinned it.

## Limits

The program has only been tried on made-up recordings, and never on a real voice.

### Gaps and bad takes

- Very uneven gaps can cost good takes, even with `--min-gap 1.5s`. Keep the gaps even, or split the recording in parts.
- The start of a bad take of several pieces can be misjudged with no warning, above all if you mutter before you click and then don't read the line again.
- A line that's expected to take at most a second isn't discarded with the next bad take if a full gap follows it, however quickly you say it. That can keep speech that you meant to discard, so its clip is listed.

### Double clicks

- A breath between the two clicks can undo a double click, so that the bad take is kept.
- A retake with no pause after the clicks can be lost, wholly or in part.
- Soft speech that runs into the clicks counts as the end of the bad take if it lasts 300 ms and rises about 10 dB above the quiet level. It may only be a long rustle, so a clip that has the last speech before it is listed as having a click. Anything shorter or fainter is taken for a rustle, and the speech before it is discarded.
- A rustle that stops before the clicks may be discarded in place of the bad take. So if the marked speech lasts under 300 ms, and stays over 6 dB below the click level, the clip just before it is listed as having a click. A longer or louder noise, or two with a pause between them, can still take the double click with no warning.
- A real double click can be taken for popped "p"s if its echo throbs, or you start again before the echo ends. The bad take is then kept. It's listed, unless a noise after it that's as loud as speech runs into the first click.

### Speech

- Two clicks are taken for popped "p"s, and discard nothing, if speech runs between them and on after the second. That speech is kept, and its clip is listed as having a click. So is the clip before, if the speech begins with a pop. It's told from an echo because it holds its level, or swells again after a dip. So two pops can still discard a take if they're under 100 ms apart, if just one quick syllable comes between them, if the speech only fades from either one, or if it stops within about 250 ms of the second.
- A click within a clip's speech gets that clip listed, if it reaches the click level and is at least twice as loud as the speech within 200 ms of it. It has to peak within 10 ms and be down to half within 50 ms, so a shouted syllable doesn't count. A click that's softer than that, or close to a shout, can be missed with no warning.
- A sound that starts abruptly is speech, and no click, if for 100 ms it stays about 10 dB above the quiet level and within 3 dB of its peak. A shorter word, or one that fades sooner, can be taken for a click. If it stands by a pause, it's then left out with no warning.
- A whispered first word can be lost with no warning.

### Parts

- A double click outside the part can discard good takes in it, if the gaps there are shorter than the part's own.
- If the part's edge divides a take at a pause of a second or more, what the part has of that take can be used with no warning.

### Options and folders

- Only the last `--fixes` counts, so keep all your fixes in one file.
- An empty folder that's shared with a group can lose its sharing when the clips are saved there.

### Time and memory

On four cores and a fast disk, 800 lines at 48 kHz (400 MB) take about 0.1 seconds and 7 MB of memory, and 2,500 lines (1.2 GB) take about 0.25 seconds and 15 MB. Most of that time is spent waiting for the disk. Matching costs more when the recording strays far from the script, or a line lasts for minutes. With 2,500 lines, the worst cases that were tried took 2 seconds, or 500 MB with a line of an hour. Pinning all of those lines adds about 0.1 seconds.

## What's proved

Stet's prover has checked these rules for every input. They hold for every run that doesn't crash, with or without fixes or a part. Those about samples suppose that the recording doesn't change during the run. None says that a clip has the right words, or that a good take gets a clip. Those are estimates.

The proofs go by pieces of speech, and not by whole takes. A take with a pause of `--min-gap` in it is several pieces, and which of them belong together is an estimate too. So a clip can have the start of a bad take, or the end of a take that began before `--from`.

- **The runs match a plain scan.** The fast scan of the file, which uses SIMD, finds just the loud and quiet runs that a scan of one sample at a time does, however the file is divided into reads and among the cores.
- **Cuts fall only in quiet.** Every sample within 10 ms of a cut is at or below the quiet level. The recording's own ends don't count as cuts. Turning decibels into that level is only tested.
- **Clips follow the script's order,** lie within the recording and don't overlap. Each has every sound from the first to the last that was chosen for its line, and no part of any other.
- **Marked speech is never used.** No clip has any part of a double click, or of the last piece before one. That piece goes back to a pause of at least `--min-gap`, an earlier double click or the start of the speech. Finding the double clicks is only tested.
- **Speech outside the part is never used.** A piece is in the part if its middle is, and it sticks out by at most 0.1 seconds. No clip has any other piece, or any sound that reaches further out. With neither `--from` nor `--to`, every piece is in the part. Reading the two times is only tested. It isn't proved that what you record outside the part leaves its clips alone: a later double click can discard takes in it.
- **Each clip is an exact slice.** Every clip is copied, and the bytes that are handed to its file are a correct WAV header and then just its samples, in order. For the clips that are written on all cores, each write is proved to put the right bytes at the right offset. The file's name, and that its bytes reach the disk, are only tested.
- **Each line gets a clip or is listed as having none,** by itself or in a run of such lines. Once the folder is saved, the exit code is 0 just when every line has a clip. That's proved of the list that's printed. Its copy in doubts.txt, and reading the script, are only tested.
- **Every fix is obeyed, or the run is refused.** A pinned line's clip has just its pieces, a line that's given none has no clip, and no clip has a dropped piece. A range picks just the part's pieces whose middles lie in it. A range is refused if its start isn't before its end, it picks nothing, or a time is too far inside one of those pieces, and a pin if its range has the middle of any other piece. Turning each line of the file into the right fix is only tested, and so is that a good fix is never refused.
- **The matcher's shortcuts don't change its choice.** Its bounds never rule out part of a reading that's cheap enough. So for the same costs, it chooses the pace, takes and discards that a whole table would, down to how a tie is broken. Short lines get their discarded takes back after that.

That last proof is for up to a million lines and pieces of speech in all. It supposes three facts about floating-point numbers that are only tested: costs and logarithms lie in ordinary ranges, a longer take never has a lower logarithm, and the quick formula for how badly a take fits its line rounds just as the plain one does. None of the other proofs depends on it.

## What's checked as it runs

- Just before the folder is put in place, the recording has to have the size and the time of last change that it had when it was opened. It's proved that no save succeeds without that check.

## What's only tested

- The matcher's costs, its close calls and the sound that it lists as unused are those of a separate plain matcher, on generated sittings.
- Clicks are told from speech, the right pauses are chosen, the whole of a bad take is discarded, and wrong matches are listed. These are estimates. They're tested on synthetic sessions of up to three hours and in simulated rooms that echo.
- Words that start abruptly are kept, two pops in speech discard nothing, and a clip is listed for a click over its speech, a marked rustle after it or speech just outside the part. The first three go by the peak of each 5 ms, and finding those peaks is only tested too.
- Short lines get their takes back, a clip is listed if it was kept by that rule or the one for soft speech, and so is a clip with a whisper after it.
- takes.txt accounts for every piece in the part, and passing it back gives the same clips.
- A part with a gap at each end gets the clips, list and takes.txt that it would with silence around it, so its pace and gap are its own. The exception is a later double click, as Limits says. A bad take that `--to` divides at a short pause is discarded, and speech that's left out at an edge is listed.
- The lines between pins are matched afresh, each clip that a fix changed is listed, and a refusal names the right lines.
- No file is overwritten, and the folder appears whole or not at all, even after a kill or a power cut.

## The code

The modules are in src/, and a run goes through them in this order:

1. main reads the options, script reads the lines, and tuning holds the levels and the rate.
2. recording reads the file on all cores, and runs scans it for loud runs and the peak of each 5 ms.
3. clicks tells clicks from speech, with the help of click_shapes, click_pairs and envelope.
4. pieces groups the sounds into pieces of speech, and parts finds those between `--from` and `--to`.
5. matching gives the pieces to the lines. It sees them as a passage, which passages defines, and align finds the best reading, with the help of searching, bounding and sweeping.
6. If there are fixes, fixes and ranges read them, and correcting matches again.
7. cuts places each clip's ends. session runs steps 3 to 7, and has the claims about their result.
8. doubts and report write the list, and takes writes takes.txt. saving writes the folder, with draft to let every core add to it.

src/plain_scan.stet and src/plain_table.stet are the plain versions that the claims name, and src/proofs/ has the lemmas. `stet doc FILE --code` prints a file without its proofs.

A change to the matcher's moves or costs has to be made in align, in sweeping, in plain_table and its lemmas, and in the tests' plain matcher, src/plain_align.tests. A proof fails if the moves disagree or a bound becomes too high, and a test fails if the costs disagree.

Each module's tests are beside it. They make up recordings with the helpers in sketch.tests, mix.tests, room.tests and flat.tests, split them with trial.tests, and give pieces straight to the matcher with spoken.tests. The scripts in test/ run the built program, and one runs the first example on this page. To check a change, run `stet prove --thorough` and then `stet test --thorough --scripts`.
