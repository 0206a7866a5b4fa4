# Mouse track measurements

This server measures recorded mouse tracks for a behavior lab. Analysis tools upload tracks over TCP, create handles for conditions such as zones, time windows and stillness, and combine them. The server then reports each animal's visits, durations and distance, or the spans of frames in which a condition holds.

Tracks are kept in memory and shared by all connections. There's no sign-in, so listen only where you trust every caller.

## An example: still while near the wall

Build the server and start it:

    stet build
    tmp/main --listen 127.0.0.1:9000

Save these requests as example.txt. They upload a track, make handles 1 to 4, and measure the last:

    {"id":1,"call":"upload","group":"control","animal":"m1","fps":1,"frames":[[200,200],[10,200],[10,203],null,[10,203],[14,206],[90,206]]}
    {"id":2,"call":"rectangle","from":[0,0],"to":[400,400]}
    {"id":3,"call":"near_wall","of":1,"within":50}
    {"id":4,"call":"still","speed":20}
    {"id":5,"call":"all","of":[2,3]}
    {"id":6,"call":"measure","of":4,"group":"control"}

Send them from bash in another terminal:

    (cat example.txt >&3; head -n 7 <&3) 3<>/dev/tcp/127.0.0.1/9000

The replies show that the mouse was still near the wall for 2 seconds:

    {"id":1,"done":{"frames":7,"stored":true}}
    {"id":2,"done":{"handle":1}}
    {"id":3,"done":{"handle":2}}
    {"id":4,"done":{"handle":3}}
    {"id":5,"done":{"handle":4}}
    {"id":6,"result":{"animal":"m1","frames":7,"inside":2,"outside":3,"unknown":2,"seconds":2.000,"distance":8.000,"visits":1,"longest_visit":1.000,"first_visit_at":2.000}}
    {"id":6,"done":{"animals":1}}

Send each of the next three recipes on a new connection, so that its handles start at 1.

## Scoring freezing

A tracker's jitter looks like movement, and each lost frame cuts a bout in two. So take the speed `over` a short interval, and let a bout survive breaks of up to `max_break`. This finds bouts of at least 2 s under 20 mm/s:

    {"id":1,"call":"still","speed":20,"over":0.2}
    {"id":2,"call":"bouts","of":1,"at_least":2,"max_break":0.5}
    {"id":3,"call":"measure","of":2,"group":"control"}

`seconds` is the time frozen, and `longest_visit` is the most of it in one bout. These values suit a simulated track at 30 frames a second, with 0.3 mm of jitter and dropouts of up to 0.3 s. Check yours against a recording that was scored by hand.

- **A mouse that goes out and back within the interval can count as still.** The interval also blurs a bout's ends by up to half its length.
- **Make `max_break` at least `over` plus your longest dropout,** since a dropout also hides the speed on each side. Here a bout survives 9 lost frames in a row, and not 10. Take `over` as its whole number of frames, and round the sum up to 0.001 s. Dropouts with no more than `over` of tracking between them may act as one long one.
- **A larger `max_break` counts more movement as freezing,** so choose the smallest that covers your dropouts. A break counts as frozen, and a mouse that darts between short rests can score one long freeze.
- **`seconds` can be short by far more than the share of frames lost.** A dropout within the limit costs its own frames, and up to `over` more if it's at an end of the bout. A longer one splits the bout, as can one next to a movement, and any part under 2 s is then lost.

## Freezing in a zone or a window

Find the bouts on the whole track, and then take the part of them that's in the zone. For a time bin, make the first handle a `window`.

    {"id":1,"call":"rectangle","from":[0,0],"to":[200,400]}
    {"id":2,"call":"still","speed":20,"over":0.2}
    {"id":3,"call":"bouts","of":2,"at_least":2,"max_break":0.5}
    {"id":4,"call":"all","of":[1,3]}
    {"id":5,"call":"measure","of":4,"group":"control"}

Any part of a bout counts, however short. So `seconds` is never more than the time there, and the `inside` frames of time bins add up to the whole track's.

- **Don't make `bouts` of the combination.** Leaving the zone briefly would be a break, and count as frozen there.
- **`visits` and `longest_visit` describe the parts.** A bout counts again in each bin and at each entry, so bins' `visits` don't add up, and each lost frame ends `longest_visit`. To count whole bouts, measure handle 3.
- **Jitter at an edge multiplies `visits`.** A mouse that rests on any zone's outline can have hundreds in a minute.

## Freezing after each touch of a probe

This scores freezing in the 5 s after the last frame of each touch, and leaves the touch itself out:

    {"id":1,"call":"circle","center":[450,0],"radius":15}
    {"id":2,"call":"after","of":1,"lasting":5}
    {"id":3,"call":"not","of":1}
    {"id":4,"call":"still","speed":20,"over":0.2}
    {"id":5,"call":"bouts","of":4,"at_least":2,"max_break":0.5}
    {"id":6,"call":"all","of":[2,3,5]}
    {"id":7,"call":"measure","of":6,"group":"control"}

`seconds` is the time frozen after all of an animal's touches.

- **The warnings for a zone apply here too.** A touch in the middle of a bout makes two visits of it, and the probe's own `visits` count touches only if the mouse comes and goes cleanly.
- **A lost frame may have hidden a touch,** so the 5 s after it are never outside handle 2. That takes nothing from `seconds`. But with frequent dropouts, handle 2's `visits` run together and its `not` is seldom inside.

## The protocol

Each request and each reply is a line of JSON. A request has a whole-number `id` of your choosing, a `call` and that call's fields. It ends with one reply that has its `id` and either `done`, or an `error` and a `message`. If you close your sending side while a measurement runs, a reply may begin with spaces, which the server sends each second to see that you're still there.

Lengths are in millimeters and times in seconds, and every number is rounded to three decimal places. A position is `[x, y]`, and positions are never smoothed or filled in. Frames count from 0, and n frames last n / `fps` seconds.

### Tracks

| Call | Fields | What it does |
|-|-|-|
| `upload` | `group`, `animal`, `fps`, `frames` | Stores a track. Each frame is a position, or `null` where tracking was lost, but never `[null,null]` or `[NaN,NaN]`. |
| `groups` | | Lists the groups. |
| `tracks` | `group` | Lists a group's animals, with their `fps` and numbers of `frames`. |
| `remove` | `group`, `animal` | Removes a track. To replace one, remove it first. |

Send a long track as several `upload` calls, in order. Give each piece the whole track's `frame_count`, and the number of its own first frame as `start`. The track is `stored` when its last frame arrives. If any `upload` gets `invalid` or `out_of_memory`, the one in progress is dropped, and has to start again from frame 0. Other calls leave it alone.

### Handles

A handle stands for a condition, and works with any track. Each call below returns a `handle`. They count up from 1 on each connection, and last until it closes or you call `release` with the `handle`. Whatever was made from a released handle carries on.

| Call | Fields | A frame is inside if |
|-|-|-|
| `circle` | `center`, `radius` | the mouse is in the zone or on its outline |
| `rectangle` | `from`, `to` (opposite corners) | the same |
| `polygon` | `corners` | the mouse is on the outline, or enclosed an odd number of times |
| `near_wall` | `of` (a zone), `within` | the mouse is at most that far from the outline, on either side |
| `window` | `from`, `to` | its time is at least `from` and less than `to` |
| `still` | `speed`, and optionally `over` | the mouse's speed is less than that, in mm/s |
| `moving` | the same | its speed is that or more |
| `bouts` | `of`, `at_least`, and optionally `max_break` | it's in a sure bout, as defined below |
| `after` | `of`, `lasting` | it's inside that handle, or a frame at most that long before is |
| `not` | `of` | it's outside that handle |
| `all`, `any` | `of` (a list) | it's inside all of those handles, or any of them |

Each frame gets a verdict of **inside**, **outside** or **unknown**. A lost frame is always unknown. Where a tracked frame is unknown for one part of an `all` or an `any`, another part may settle it. `over` and `max_break` are 0 if they're left out.

**A speed** is taken over an interval of k steps, where k is `over` times `fps`, rounded with halves up, and at least 1. For frame n, it's the straight distance from frame n − ⌈k/2⌉ to frame n + ⌊k/2⌋, divided by k / `fps`. It's unknown if either of those is lost or beyond the track.

**A bout** is a run of frames inside `of` that lasts at least `at_least`, once neighboring runs are joined across each break of at most `max_break` between them. A bout is *sure* if it's found with every frame that's unknown for `of` taken as outside, and *possible* if it's found with them all taken as inside. A tracked frame that's in no sure bout is unknown if it's in a possible one or is unknown for `of`, and is otherwise outside.

**An `after`** looks at a tracked frame and those at most `lasting` before it, back to frame 0. It's inside if any of them is inside `of`, outside if all of them are outside, and otherwise unknown, even where `of` is a `window`.

### Measurements

| Call | Fields | What it does |
|-|-|-|
| `measure` | `of`, `group`, and optionally `animal` | Sends a `result` for each animal, in order of name, and then `done`. |
| `spans` | the same | Does likewise, but lists the `spans` of frames that share a verdict, such as `{"start":0,"end":2,"verdict":"inside"}` for frames 0 and 1. While `more` is true, the next result continues the list. |
| `cancel` | `measurement` (its `id`) | Ends it, unless it has just finished. |

Measurements run concurrently, so their replies may be interleaved, and you can go on sending requests. Each uses the tracks that were there when it was requested. A result of `measure` has these totals:

- `inside`, `outside` and `unknown` count frames, and add up to `frames`.
- `seconds` is the time inside.
- `distance` adds up the steps from a tracked frame to a next frame that's inside, jitter included.
- `visits` counts the stays inside. Only an outside frame ends one.
- `longest_visit` is the most time inside during one visit. If the condition has a `still` or a `moving` in it, it's the longest unbroken run of inside frames, since the mouse may have moved unseen. But if such a handle is itself a `bouts`, it's the most time inside during one sure bout. An `all` or an `any` of one handle counts as that handle.
- `first_visit_at` is when the first visit began, or `null`.

### Errors

These have the request's `id`, and the connection carries on.

| Error | Cause |
|-|-|
| `invalid` | A field is missing, unknown or out of range. |
| `no_such_group`, `no_such_animal`, `no_such_handle`, `no_such_measurement` | The request names something that isn't there. |
| `track_exists` | The animal already has a track. |
| `out_of_order` | The piece doesn't continue this connection's upload. |
| `too_many_frames` | The piece goes past `frame_count`. |
| `not_a_zone` | Only a circle, a rectangle or a polygon has a wall. |
| `backward_window` | The window ends before it starts. |
| `too_complex`, `too_many_handles`, `too_many_measurements`, `too_many_groups`, `group_full` | The request goes past one of the limits below. |
| `out_of_memory` | There's no room for the upload, the handle or the line. |
| `stopped` | The measurement had no room or failed, and the server's log says why. |
| `canceled` | You canceled the measurement. |

These have no `id`, and close the connection.

| Error | Cause |
|-|-|
| `not_a_request` | The line has no `id`, or stops being JSON where the message says. |
| `id_in_use` | A running measurement has that `id`. |
| `line_too_long` | The line is over its limit. |
| `server_full` | The server has no room for the connection. |
| `shutting_down` | The server is stopping. |

### Limits

| Of | At most |
|-|-|
| A line | 1 MiB |
| A track | 10 million frames, at 0.001 to 10,000 a second, within a kilometer of 0 on each axis |
| A time | 10 million seconds |
| The server | 1,000 groups of 1,000 animals, with names of 100 bytes, as memory allows |
| A connection | 10,000 handles, and 256 measurements in progress |
| A condition | 1,000 parts, counting each use of a handle, each join and each corner of a zone |

`STET_MEMORY` sets the memory limit, as in `STET_MEMORY=1G`. There's a connection for each 8 MB of it, and one past that limit gets `server_full`. With 500 MB or more, a shortage of memory doesn't cost you your connection or its handles.

On the longest track, a condition like the example's takes under a second, and the most complex takes about a minute, whatever `over`, `max_break` and `lasting` are. A connection measures four animals at a time, so even a tiny measurement waits while four large ones run on its own connection. Large ones also queue for the cores. Addresses take turns there, but tools at one address can hold each other up for a minute or more.

## What's proved

The proofs begin at a request that has been parsed, and end at the values in a reply. They cover one request at a time, and don't rule out a panic, except in testing a point against a zone. The next section names the steps that they take on trust.

- Every frame gets exactly the verdict that's defined above, however conditions are combined. A speed is taken from a distance that's rounded to 0.001 mm.
- Every total is exact, with times to the nearest millisecond. A track's spans come from the same verdicts, and cover it with no gap or overlap.
- Losing frames can only turn verdicts into unknown. It never adds time inside, distance or visits, or lengthens the longest stillness or movement. It can join two visits to a place into a longer one.
- A bout never reaches more than one break from frames inside its `of`, and an `after` keeps all of those frames. Raising `max_break` or `lasting` never takes a frame out of that handle's inside frames.
- A handle keeps its meaning until it's released, and its number isn't used again. No release or removal can disturb a measurement, which takes each of its tracks once, in order, and is `done` only after all their results are queued.
- Only a complete upload is stored, with the names, rate and frames that were sent, once rounded. A piece continues only an upload that it matches, and an `invalid` upload leaves nothing to continue.
- A complete track is added just if its name is free and it's within the limits on groups and animals. Adding or removing one leaves every other as it was, and only `remove` removes one.

The ranges of fields, the room in memory and any unproved arithmetic are checked as the server runs.

## What's only tested

- A valid request is carried out, and each call makes the condition that it names and replies with its handle.
- `at_least` becomes the right number of frames. The server tells whether a condition has a speed in it, and if it has none, a lost frame doesn't end `longest_visit`.
- JSON is read and written correctly, an invalid upload is told from other invalid calls, and other refusals and the replies to `groups` and `tracks` are right.
- Measurements get to run, a cancel stops them, replies reach the socket in order, and tools that race each see a whole change.
- Connections end as described and outlast a shortage of memory, and the largest measurements finish.
- The example and the recipes work as this page shows them.

Most tests run the real server on a simulated network, and some compare it with a slow model on generated tracks. The scripts in test/ try the built server at full size. To run everything, use `stet prove --thorough` and then `stet test --thorough --scripts`.
