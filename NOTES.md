# Notes

## Open questions
The spec is a short brief. These are the decisions in it that change a result, or that the lab may want made differently.

- **Does lost tracking split a visit?** Here it doesn't. A visit ends only at a frame that's known to be outside, so a flickering tracker can't inflate the count. The unknown frames add nothing to its duration. But if the mouse left and came back unseen, its two visits count as one, so lost tracking can make `longest_visit` longer for a zone. It can't for a condition with `still` or `moving` in it, where that's the longest run with no unknown frame, and a flickering tracker makes it shorter. Zones could be treated like that too.
- **Is a lost frame inside a time window?** Here it's unknown, as it is for every other condition, although its time is known.
- **Should positions be smoothed?** Here they aren't. Speed is taken from one frame to the next, so a tracker's jitter counts as movement unless the uploading tool filters it.
- **Are three decimal places enough for a frame rate?** They are for video. But one frame a minute becomes 0.017 a second, so an hour of time-lapse is reported as 3,529 seconds. The alternative is to take the rate as a fraction, or to refuse one that would be rounded so far.
- **Should tools on one machine take turns at the cores?** Here only addresses do. Behind 16 of the largest measurements, one that takes 0.03 s waited 40 s from the same address, and 0.15 s from another. If connections took turns, one machine could get more than its share by opening many.
- **Must tracks outlast the server?** Here they're kept in memory, since the lab has the recordings. After a restart they have to be uploaded again.
- **Who may connect?** There's no sign-in. Anyone who can reach the port may read, add and remove tracks.

## Rules that must always hold
1. A frame with lost tracking is unknown, whatever I ask about it.
2. Lost tracking never adds distance or stillness, and nor does the jump across it.
3. Frames inside, outside and unknown add up to the track's length.
4. Releasing a handle never disturbs a measurement, or another handle, that already uses it.
5. A group's measurement gives me each animal once, one at a time, and then says that it has ended.
6. Nobody measures half a track, and an upload never overwrites another.

## Other rules
- To replace a track, remove it first. A name that's taken is refused when the upload's last piece arrives, and that upload is dropped.
- A connection has one upload in progress. A piece that starts at frame 0 abandons it, and so does disconnecting.
- A track may have no frames. A group exists only while it has a track.
- Names are compared and ordered byte by byte, so `M1` isn't `m1`, and `m10` comes before `m2`.
- Each step is rounded to 0.001 mm before it's added to a distance or turned into a speed. At 30 frames a second, that can move a speed by 0.015 mm/s, and at 10,000 by 5 mm/s.
- Where a polygon crosses itself, a point is inside if it's enclosed an odd number of times.
- A bout or a visit that's cut off by the start or end of the recording is judged by the part that was recorded.
- A line with no `id`, one that's too long, or one with a running measurement's `id` gets an error with no `id`, and closes the connection.
- A last line with no newline is taken to be cut off, and gets no reply.
- A connection may be idle for any time. It's dropped after a minute of silence within a line, or a minute of leaving replies unread once the buffers are full.
- A client that closes its sending side still gets the results of its measurements. One that has gone has them stopped within about 2 seconds.
- At SIGTERM, running measurements get up to 10 seconds to finish. Then their clients get `shutting_down`, or a reset if they have closed their sending side.
- When memory is short, uploads and new handles are refused with `out_of_memory`. Any piece may be refused, if other tools have used the room since the upload began. That upload is then dropped, so that the others can finish, and has to start again from frame 0.
- No memory is set aside for measurements, and one that runs out ends with `stopped`. With a memory limit under 500 MB, a full server may also reset a connection that sends a line near the largest size.
