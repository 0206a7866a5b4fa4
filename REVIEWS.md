# Reviews

## 2027-01-07, at 3cc86d3

One bug, in README's probe example. No call gave an answer against its own definition, and nothing crashed the server or lost a stored track.

### What I tried, on the built server
- 26,000 pairs of `measure` and `spans` against a separate model in exact fractions. They had every kind of handle, nested, with ties, lost frames, empty tracks, crossed polygons, and rates from 0.001 to 10,000. All agreed.
- About 50 odd lines: repeated and misspelled fields, `NaN`, odd names, deep nesting, and the longest line and one byte more.
- The largest sizes: 10 million frames with `after` at 0, 5 and 10,000,000 s (0.15 s at most), a polygon of 1,000 corners (28 s for its wall), `after` and `bouts` nested 999 deep (39 s), 7.5 million spans, 10,000 handles, and 257 measurements of 1,000 animals.
- Eight tools racing for the same names, 900 connections, slow and half-closed readers, long pauses, and a release, a removal, a cancel or SIGTERM during a stream.
- Filling a server with 300 MB, 500 MB and 1 GB, emptying it again, and crowding a full one.

### Bug: the probe example counts short touches as freezing
**Input.** Make handles 1 to 6 of README's "Freezing after each touch of a probe". Upload a track at 30 fps, with y = 0, and x = 435 for 1 frame, 434 for 40, 435 for 9 and 434 for 40. The probe's edge is at 435, so frames 0 and 41 to 49 are touches. Ask for handle 6's `spans` and `measure`.

**Right answer.** Frames 41 to 49 aren't inside, since README says that the example "leaves the touch itself out", and the ticket asks for that. So `seconds` is at most 2.5.

**What it did.** Frames 3 to 86 are all inside, and `seconds` is 2.8. It can be large: a mouse that rests for 60 s at [435,0], with 0.3 mm of jitter, gets 59.8 s, and 30.5 s of that is inside the probe. Each handle follows its own definition, so it's the example's promise that fails.

### For the owner to decide
Each of these was seen, and may be what you want.

1. **Should a few lost frames leave almost nothing outside an `after`?** This is the open question in NOTES.md. Take ten minutes at 30 fps, with ten touches and `lasting` 5. The `not` of the `after`, which is the natural baseline, has 545 s. With 1% of frames lost it has 89 s, and with 5% it has 0.4 s. The `after` then has 3 `visits` and a `longest_visit` of 36.3 s, for 10 and 5.5 s. The example's handle 6 loses a visit too.
2. **Should that hold where nothing could have been hidden?** At 1 fps, the `after` of a `window` from 1 to 2, with `lasting` 2 and frame 6 lost, gives OIIIOOUUUO. And with no frame lost, a resting mouse's `after` of `moving`, with `lasting` 3, gives UUUUOOOO, since frame 0 has no speed.
3. **Should an `invalid` piece at frame 0 abandon the upload in progress?** NOTES.md says that a piece at frame 0 does, but an `invalid` one doesn't. Send frames 0 and 1 of 4, then start another recording with the same names, rate and length, whose first piece has a `[null,null]`. If the tool sends its second piece without waiting for the error, that gets `"stored":true`, and the track is half of each recording.
4. **Should a small measurement wait for its own connection's large ones?** Behind four of the heaviest, a track of 5 frames took 44 s. On another connection it was answered at once. README only warns that large ones are held up.
5. **Should a full server keep room to measure what it holds?** Filled to the brim at 500 MB, it ended `measure` of a stored 10-million-frame track with `stopped`. At 1 GB it refused even a `circle`. NOTES.md allows both, but tracks can't be read back, so the only way out is to remove some.
6. **Is `visits` a good enough count of touches?** README suggests it, but the resting mouse above has 455 visits to the probe in a minute.
7. **Should a visit to a zone span a gap of any length?** You've accepted this before. Two stays of 2 s, with 20 s lost between them, are one visit, with a `longest_visit` of 4 s.
