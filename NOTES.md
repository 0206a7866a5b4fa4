# Notes

## Open questions
None.

## Rules that must always hold
1. A frame with lost tracking is unknown, whatever I ask about it.
2. Whatever `over`, `max_break` and `lasting` are, losing frames can only turn verdicts into unknown. Neither they nor the jump across them ever add time inside, distance or visits, or lengthen the longest stillness or movement.
3. Frames inside, outside and unknown add up to the track's length.
4. Releasing a handle never disturbs a measurement, or another handle, that already uses it.
5. A group's measurement gives me each animal once, one at a time, and then says that it has ended.
6. Nobody measures half a track, or one that joins pieces from before and after an `invalid` upload. An upload never overwrites another.
7. Raising `max_break` never takes a frame out of that `bouts` handle's inside frames.
8. A frame that's inside `of` is inside its `after`, and raising `lasting` never takes a frame out of that handle's inside frames.
9. By README.md's recipes, a dropout of up to 0.3 s at 30 frames a second, with stillness seen on both sides of it, costs only its own frames.
10. By README.md's recipes, freezing in a zone or a window is never more than the time there, and freezing in time bins adds up to the whole, frame for frame.
11. With a memory limit of 500 MB or more, what other tools read never costs me my connection or my handles. A valid line within the size limit gets a reply under its `id`, if only `out_of_memory`.

## Other rules
- A name that's taken is refused when the upload's last piece arrives, and that upload is dropped.
- A connection has one upload in progress. Disconnecting abandons it, and so does a piece that starts at frame 0, even one that gets `too_many_frames`.
- A track may have no frames. A group exists only while it has a track.
- Names are compared and ordered byte by byte, so `M1` isn't `m1`, and `m10` comes before `m2`.
- A step's length is rounded to 0.001 mm before it's added to a distance. So is the length behind a speed, which for one step can move the speed by 0.015 mm/s at 30 frames a second, and by 5 mm/s at 10,000. Over k steps it moves it a kth as much.
- Rates and times are rounded to three decimal places before they're used. So one frame a minute becomes 0.017 a second, and an hour of it is reported as 3,529 seconds. At 30 frames a second, a `max_break` or a `lasting` of 0.033 reaches no frame, and 0.034 reaches one.
- A `null` for `over`, `max_break` or `lasting` is `invalid`.
- For `longest_visit`, only the outermost handle can be a `bouts`, with its own `max_break`. An `after` of it isn't one, even when `lasting` is 0, and nor is an `any` of `[2,2]` or the `not` of a `not`.
- A bout or a visit that's cut off by the start or end of the recording is judged by the part that was recorded.
- A last line with no newline is taken to be cut off, and is neither carried out nor answered.
- A connection may be idle for any time. It's dropped after a minute of silence within a line, or a minute of leaving replies unread once the buffers are full.
- A client that closes its sending side still gets the results of its measurements. One that has gone has them stopped within about 2 seconds.
- At SIGTERM, running measurements get up to 10 seconds to finish. Then their clients get `shutting_down`, or a reset if they have closed their sending side.
- Tracks and handles may fill 70% of the memory limit, less what measurements and unfinished lines hold. Those may fill it to 72%, and large measurements wait their turn for half of their room. So tools that leave `spans` unread can use up the room for everyone, and any piece of an upload may be refused, if others have used the room since it began.
- A line over 16 KiB that there's no room for gets `out_of_memory`, whatever its call. Only its `id` and `call` are read, so it gets that even if it's invalid or isn't JSON.
