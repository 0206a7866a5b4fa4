# Notes

## Open questions
None.

## Rules that must always hold
1. A frame with lost tracking is unknown, whatever I ask about it.
2. Lost tracking never adds distance or stillness, and nor does the jump across it.
3. Frames inside, outside and unknown add up to the track's length.
4. Releasing a handle never disturbs a measurement, or another handle, that already uses it.
5. A group's measurement gives me each animal once, one at a time, and then says that it has ended.
6. Nobody measures half a track, and an upload never overwrites another.
7. Whatever `over`, `max_break` and `lasting` are, losing frames can only turn verdicts into unknown. It never adds time inside, distance or visits, or lengthens the longest stillness or movement.
8. Raising `max_break` never takes a frame out of that `bouts` handle's inside frames.
9. Positions are never smoothed or filled in.
10. A frame that's inside `of` is inside its `after`.
11. Raising `lasting` never takes a frame out of that `after` handle's inside frames.
12. By README.md's recipes, a dropout of up to 0.3 s at 30 frames a second, with stillness seen on both sides of it, costs only its own frames.
13. By README.md's recipes, freezing in a zone or a window is never more than the time there, and freezing in time bins adds up to the whole, frame for frame.
14. A stored track never joins pieces from before and after an `upload` that was `invalid`.
15. With a memory limit of 500 MB or more, what other tools read never costs me my connection or my handles. A valid line within the size limit gets a reply under its `id`, if only `out_of_memory`.

## Other rules
- To replace a track, remove it first. A name that's taken is refused when the upload's last piece arrives, and that upload is dropped.
- A connection has one upload in progress. A piece that starts at frame 0 abandons it, and so does disconnecting.
- A track may have no frames. A group exists only while it has a track.
- Names are compared and ordered byte by byte, so `M1` isn't `m1`, and `m10` comes before `m2`.
- Each step is rounded to 0.001 mm before it's added to a distance or turned into a speed. At 30 frames a second, that can move a speed by 0.015 mm/s, and at 10,000 by 5 mm/s. A span of k steps is rounded once, which moves its speed a kth as much.
- A rate has three decimal places too. One frame a minute becomes 0.017 a second, so an hour of time-lapse is reported as 3,529 seconds.
- `over`, `max_break` and `lasting` are rounded to 0.001 s before they're turned into frames. At 30 frames a second, a `max_break` of 0.033 joins nothing, and 0.034 joins across one frame. Likewise a `lasting` of 0.033 adds no frame.
- A `null` for any of those three is `invalid`.
- Only a list of one makes an `all` or an `any` count as that handle. With `[2,2]`, as with the `not` of a `not`, a lost frame in a bout ends `longest_visit`.
- An `after` has a speed in it if its `of` has, and isn't itself a `bouts`. So a lost frame ends its `longest_visit` just if there's a `still` or a `moving` in `of`, even when `lasting` is 0.
- A frame that's unknown for `of` leaves those after it unknown for an `after`, even where `of` is a `window` or a speed, and nothing could have been hidden.
- For `bouts` of `bouts`, `longest_visit` goes by the outer handle's own `max_break`.
- Where a polygon crosses itself, a point is inside if it's enclosed an odd number of times.
- A bout or a visit that's cut off by the start or end of the recording is judged by the part that was recorded.
- A line with no `id`, one that's too long, or one with a running measurement's `id` gets an error with no `id`, and closes the connection.
- A last line with no newline is taken to be cut off, and gets no reply.
- A connection may be idle for any time. It's dropped after a minute of silence within a line, or a minute of leaving replies unread once the buffers are full.
- A client that closes its sending side still gets the results of its measurements. One that has gone has them stopped within about 2 seconds.
- At SIGTERM, running measurements get up to 10 seconds to finish. Then their clients get `shutting_down`, or a reset if they have closed their sending side.
- When memory is short, uploads and new handles are refused with `out_of_memory`. Any piece may be refused, if other tools have used the room since the upload began. That upload is then dropped, so that the others can finish, and has to start again from frame 0.
- Tracks and handles may fill 70% of the memory limit, less what measurements and unfinished lines hold. Those may fill it to 72%. So tools that leave `spans` unread can use up the room for everyone.
- A measurement that has no room ends with `stopped`. Large ones first wait their turn for half of the room.
- A line over 16 KiB that there's no room for gets `out_of_memory`, whatever its call. Only its `id` and `call` are read, so it gets that even if it's invalid or isn't JSON. If it's an `upload`, the upload in progress is dropped.
