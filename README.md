# Voice Session Splitter

Splits one long voice recording into a named WAV clip for each line of a game's script, and lists the doubtful matches in sentences that suit a screen reader.

## Recording a session

Write a script with one prompt on each line: a name, a colon and the words.

    # Lines like this one are skipped.
    new_game: New game
    door_locked: The door is locked. Find the key.
    dragon_roar (3.5s): Raaargh!

A line's length is estimated from its words and your pace. Where the words are no guide, give the length in parentheses. That's also how to correct a wrong match.

Read the lines in order, and wait a second or so between them. If a take goes wrong, stop, make two loud, sharp clicks within half a second, and read the whole line again.

Export the recording as raw samples: one channel, signed 16-bit, little-endian, with no header.

## Splitting it

    stet build -o tmp/voice-split
    tmp/voice-split session.raw script.txt clips --rate 48000

This makes the folder clips, which has to be new or empty, with new_game.wav and the rest. The list of doubtful matches is printed, and saved there as doubts.txt. It reads like this:

    Wrote 3 clips for 3 lines. Discarded 1 take.
    1 item to check.
    Item 1. Check dragon_roar, script line 4, at 9 seconds. It is much shorter than expected. The words are: Raaargh!
    End of list.

There are three options, shown here with their defaults. Levels are in decibels from full scale.

- `--quiet-db -40` is the level up to which a sample is quiet. Raise it if the room is noisy or clips include breaths, and lower it for whispers.
- `--click-db -12` is the level that both clicks have to reach.
- `--min-gap 250ms` is the shortest pause that may separate two takes.

A double click always discards the speech before it, back to the last pause of at least `--min-gap`. If the bad take had a longer pause inside it, its start is judged from the pauses and the script, and that can be wrong. To leave nothing to judge, wait two seconds between takes, keep pauses within one to about a second, and pass `--min-gap 1.5s`.

The exit code is 0 if every line has a clip, 1 if the folder was written but some lines have none, 2 for bad input, and 3 if the folder couldn't be saved.

On four cores and a fast disk, 800 lines at 48 kHz (400 MB) take about 0.1 seconds and 6 MB of memory, and 2,500 lines (1.2 GB) take about 0.25 seconds and 12 MB. Most of that time is spent waiting for the disk. Matching costs more when the recording strays far from the script, and at worst grows with the square of its length. With 2,500 lines, the worst cases that were tried took 0.7 seconds or 100 MB.

## What's proved

These are about the sounds, speech and double clicks that were found. Finding them, and dividing speech at pauses of `--min-gap`, is only tested.

- Speech is marked for discarding exactly when a double click follows it before any other speech does.
- No clip has any part of the marked speech.
- Cuts fall only in quiet stretches, and a clip holds all of the speech that was chosen for it.
- Clips lie within the recording, follow the script's order and don't overlap.

The last three rest on a check that's made on every run, before anything is written: the sounds are in order, and so are the matcher's takes, and none of those is marked.

## What's only tested

- The SIMD scan finds the same runs as a plain one, on generated samples that arrive in pieces of any size, however they're divided among the cores.
- The matcher leaves out most of its table, and still gives exactly the answers of a plain one that fills in all of it, on generated sittings.
- Each clip's file is an exact slice of the recording, under its line's name.
- Clicks are told from speech, the right pauses are chosen, the whole of a bad take is discarded, and wrong matches and missing lines are listed. These are estimates. They're tested on synthetic sessions of up to an hour, and haven't been tried on a real voice.
- No file is overwritten, and the folder appears whole or not at all, even after a kill or a power cut.

## The code

src/runs.stet has the SIMD scan. src/session.stet takes its result through clicks, phrases, matching (which uses align) and cuts. Then doubts and report write the list, and saving writes the folder, with draft to let every core add to it.

align has three more parts: searching, bounding and sweeping. A change to the matcher's moves or costs has to be made in align, in sweeping and in the plain matcher, src/plain_align.tests, and must keep bounding's bounds from being too high.
