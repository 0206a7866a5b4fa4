# Notes

## Open questions
The spec is a short brief. These are the decisions in it that change a result, or that the lab may want made differently.

- **Does lost tracking split a visit?** Here it doesn't. A visit ends only at a frame that's known to be outside, so a flickering tracker can't inflate the count. The unknown frames add nothing to its duration.
- **Is a lost frame inside a time window?** Here it's unknown, as it is for every other condition, although its time is known.
- **Should positions be smoothed?** Here they aren't. Speed is taken from one frame to the next, so a tracker's jitter counts as movement unless the uploading tool filters it.
- **Must tracks outlast the server?** Here they're kept in memory, since the lab has the recordings. After a restart they have to be uploaded again.
- **Who may connect?** There's no sign-in. Anyone who can reach the port may read, add and remove tracks.

## Rules that must always hold
1. A frame with lost tracking is unknown, whatever I ask about it.
2. Lost tracking never adds distance or stillness, and nor does the jump across it.
3. Frames inside, outside and unknown add up to the track's length.
4. Releasing a handle never disturbs a measurement, or another handle, that already uses it.
5. A group's measurement gives me each animal once, one at a time, and then says that it has ended.
6. Nobody measures half a track, and an upload never overwrites another.
