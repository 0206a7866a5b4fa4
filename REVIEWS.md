# Reviews

## 2027-01-07, at 3cc86d3

One bug, in README's probe example. No call gave an answer against its own definition, and nothing crashed the server or lost a stored track.

### What I tried, on the built server
- 26,000 pairs of `measure` and `spans` against a separate model in exact fractions. They had every kind of handle, nested, with ties, lost frames, empty tracks, crossed polygons, and rates from 0.001 to 10,000. All agreed.
- About 50 odd lines: repeated and misspelled fields, `NaN`, odd names, deep nesting, and the longest line and one byte more.
- The largest sizes: 10 million frames with `after` at 0, 5 and 10,000,000 s (0.15 s at most), a polygon of 1,000 corners (28 s for its wall), `after` and `bouts` nested 999 deep (39 s), 7.5 million spans, 10,000 handles, and 257 measurements of 1,000 animals.
- Eight tools racing for the same names, 900 connections, slow and half-closed readers, long pauses, and a release, a removal, a cancel or SIGTERM during a stream.
- Filling a server with 300 MB, 500 MB and 1 GB, emptying it again, and crowding a full one.

### Bug: the probe example counts short touches as freezing
**Input.** Make handles 1 to 6 of README's "Freezing after each touch of a probe". Upload a track at 30 fps, with y = 0, and x = 435 for 1 frame, 434 for 40, 435 for 9 and 434 for 40. The probe's edge is at 435, so frames 0 and 41 to 49 are touches. Ask for handle 6's `spans` and `measure`.

**Right answer.** Frames 41 to 49 aren't inside, since README says that the example "leaves the touch itself out", and the ticket asks for that. So `seconds` is at most 2.5.

**What it did.** Frames 3 to 86 are all inside, and `seconds` is 2.8. It can be large: a mouse that rests for 60 s at [435,0], with 0.3 mm of jitter, gets 59.8 s, and 30.5 s of that is inside the probe. Each handle follows its own definition, so it's the example's promise that fails.

### For the owner to decide
Each of these was seen, and may be what you want.

1. **Should a few lost frames leave almost nothing outside an `after`?** This is the open question in NOTES.md. Take ten minutes at 30 fps, with ten touches and `lasting` 5. The `not` of the `after`, which is the natural baseline, has 545 s. With 1% of frames lost it has 89 s, and with 5% it has 0.4 s. The `after` then has 3 `visits` and a `longest_visit` of 36.3 s, for 10 and 5.5 s. The example's handle 6 loses a visit too.
2. **Should that hold where nothing could have been hidden?** At 1 fps, the `after` of a `window` from 1 to 2, with `lasting` 2 and frame 6 lost, gives OIIIOOUUUO. And with no frame lost, a resting mouse's `after` of `moving`, with `lasting` 3, gives UUUUOOOO, since frame 0 has no speed.
3. **Should an `invalid` piece at frame 0 abandon the upload in progress?** NOTES.md says that a piece at frame 0 does, but an `invalid` one doesn't. Send frames 0 and 1 of 4, then start another recording with the same names, rate and length, whose first piece has a `[null,null]`. If the tool sends its second piece without waiting for the error, that gets `"stored":true`, and the track is half of each recording.
4. **Should a small measurement wait for its own connection's large ones?** Behind four of the heaviest, a track of 5 frames took 44 s. On another connection it was answered at once. README only warns that large ones are held up.
5. **Should a full server keep room to measure what it holds?** Filled to the brim at 500 MB, it ended `measure` of a stored 10-million-frame track with `stopped`. At 1 GB it refused even a `circle`. NOTES.md allows both, but tracks can't be read back, so the only way out is to remove some.
6. **Is `visits` a good enough count of touches?** README suggests it, but the resting mouse above has 455 visits to the probe in a minute.
7. **Should a visit to a zone span a gap of any length?** You've accepted this before. Two stays of 2 s, with 20 s lost between them, are one visit, with a `longest_visit` of 4 s.

## 2027-01-07, a second look, at 839e6e9

Three bugs. Two are in README's advice on scoring freezing, where each handle follows its own definition but the score misleads. The third resets a connection. Nothing crashed the server or lost a stored track. The probe example's bug, above, is still there.

### What I tried, on the built server
- README's freezing advice on tracks that its tests don't have: dropouts of several frames, short freezes, a mouse on the line between two zones, time bins, darting, and rates from 1 to 60.
- Up to 40 tools running `spans` or `measure` on the longest tracks, with 500 MB to 4 GB, while others uploaded and measured.
- Long use, looking for leaks: 1,500 cancels, 1,500 tools that left in mid-stream, 200,000 measurements, 200,000 handles, 20,000 connections, and 150 replaced tracks. Memory and files came back.
- A million tracks (16 s), and a track sent one frame at a time.
- A measurement that outlasts the minute's timeout, silence within a line and within an upload, readers that take 10 s over each page, and a cancel or an upload behind a slow stream.
- Two addresses sharing the cores, canceling 256 heavy measurements, and SIGTERM and SIGINT with busy, slow and unfinished clients.
- About 55 more odd lines, such as a byte-order mark, fields in any order, `1.0` for a whole number, a third coordinate, Latin-1, a number of a million digits, and 90,000 unknown fields.

### Bug 1: losing 5% of frames can halve the freezing score
**Input.** Make handles 1 and 2 of README's "Scoring freezing". At 30 fps, upload ten minutes in which a mouse walks at 100 mm/s for 3 s and freezes for 3 s by turns, with 0.3 mm of jitter. Lose 5% of the frames at random, four at a time (0.13 s), as when something hides the mouse. Measure handle 2.

**Right answer.** About 275 s, since the whole track gives 290 s, and README says "With 5% of frames lost, `seconds` is about 5% short". It also says that a bout survives "breaks of up to `max_break`", which is 0.3 s here, and gives no warning that a dropout of under half that ends one.

**What it did.** 144 s, and 54 `visits` for 100, as the mean of ten tracks. Lost one or two at a time, the same share gives 274 s or 273 s. Three at a time gives 251 s, six 179 s and fifteen 233 s. With freezes of 10 s, four at a time is 36% short.

The smallest case is 120 frames at [0,0]. With frames 60 to 62 lost, `seconds` is 3.7. With 60 to 63 lost it's 0, and every frame is unknown.

### Bug 2: freezing in a zone counts time outside the zone
This is like the probe example's bug, but in other advice, so mending that example won't mend it.

**Input.** Follow README's "For freezing in a zone or a window, combine that with `still` first, and make `bouts` of the result", with that section's values. Do it for the rectangles [0,0] to [200,400] and [200.001,0] to [400,400], which don't overlap. At 30 fps, upload 1,800 frames with y = 100, and x = 200.1 and 199.9 by turns.

**Right answer.** At most 30 s for each, since the mouse is in each for 30 s. The two can't add up to more than the recording's 60 s.

**What it did.** 59.767 s for each, or 119.5 s in all. Random jitter of 0.3 mm about the line does the same. Making the bouts first and then combining gives 29.9 s each, but README advises against that.

### Bug 3: other tools' `spans` can get an upload's connection reset
**Input.** Start the server with `STET_MEMORY=1G`, and store five tracks of 10 million frames in one group, repeating `[0,0],[0,0],[3,4],null`. That takes 440 MB. Connect 12 tools, 0.3 s apart. Each makes a `circle` at [0,0] of radius 1, asks four times for the group's `spans`, and reads a reply every 10 ms. Two seconds later, on an earlier connection that has a handle, upload 100,000 frames such as `[123,200]`, in one line of 1,000,070 bytes.

**Right answer.** `stored`, or `out_of_memory` on a connection that carries on. NOTES.md says that uploads are refused that way when memory is short, and allows a reset only "with a memory limit under 500 MB".

**What it did.** It reset the connection with no reply, five times out of five, so that tool lost its handles. The same line was stored once the readers had gone, and a server that was full of tracks alone refused it properly. At 2 GB, with ten such tracks and 40 tools that had stopped reading, a line of 200,000 `null`s was reset too. Lines of half the size were refused properly.

### For the owner to decide
Each of these was seen, and may be what you want.

1. **Should a bout that's mostly breaks count as freezing?** At 30 fps, a mouse rests for 7 frames and darts 40 mm in 4, over and over, covering 4.8 m in 44 s. README's `still` gives it 8 s, but its `bouts` give one freeze of 43.7 s, with a `distance` of 4,760. README does say that a break counts as frozen.
2. **Should freezing by the minute add up to the whole?** With README's advice for a window, a freeze of 3.2 s across the 60 s mark gives 0 s in both minutes. Making the bouts first gives 1.6 s in each. Only the probe section mentions this.
3. **Should tools that only read be able to stop everyone's uploads?** With 1 GB and 265 MB of tracks, 12 tools that paused in the middle of four `spans` each had another tool's upload dropped partway, and new handles refused, with `out_of_memory`.
4. **Should a `NaN` close the connection?** Python's `json.dumps` writes a lost position as `[NaN,NaN]`. That line, or one with a name in Latin-1, gets `not_a_request`, whose message asks for an `id` that the line has. The tool loses its handles, and isn't told what was wrong.
5. **Should README give the limit on connections?** With 1 GB it's 128, and the next gets `server_full` for as long as those stay open, even if they're idle. README mentions neither that nor `STET_MEMORY`, which sets the memory limit.
