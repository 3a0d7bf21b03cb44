# Notes

## Open questions
- **Where does a discarded take begin?** A double click only marks its end. The speech back to the last pause of at least `--min-gap` is always discarded. Whether the take began before that pause is judged from the pauses and the lines' lengths.
- **Does the double click come before or after the bad take?** After, since that's when a speaker knows it was bad.
- **What are raw samples?** One channel of signed 16-bit little-endian numbers, with no header.
- **Where does a line's expected length come from?** From its words and the speaker's pace, unless the script gives a length.

## Rules that must always hold
1. No cut lands in a sound: cuts fall only in quiet stretches.
2. Each clip is an exact slice of my recording.
3. Clips follow the order of my script, and never overlap.
4. A take that I marked with a double click is never used.
5. The fast scan finds the same quiet and loud runs as a plain one.
6. Every line of my script either gets a clip or is listed as having none.
7. None of my files is overwritten, and I never get half a folder of clips.
