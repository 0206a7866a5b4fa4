# Mouse track measurements

A server that measures recorded mouse tracks. Analysis tools upload tracks over TCP, create handles for zones, time windows, stillness and bouts, and combine them. The server then reports each animal's spans of frames, or its visits, durations and distance.

    stet build
    tmp/main --listen 127.0.0.1:9000

Tracks are kept in memory and shared by all connections. There's no sign-in, so listen only where you trust every caller.

## An example: still while near the wall

Save this as example.txt:

    {"id":1,"call":"upload","group":"control","animal":"m1","fps":1,"frames":[[200,200],[10,200],[10,203],null,[10,203],[14,206],[90,206]]}
    {"id":2,"call":"rectangle","from":[0,0],"to":[400,400]}
    {"id":3,"call":"near_wall","of":1,"within":50}
    {"id":4,"call":"still","speed":20}
    {"id":5,"call":"all","of":[2,3]}
    {"id":6,"call":"measure","of":4,"group":"control"}

Send it from bash, and read the replies:

    (cat example.txt >&3; head -n 7 <&3) 3<>/dev/tcp/127.0.0.1/9000

They are:

    {"id":1,"done":{"frames":7,"stored":true}}
    {"id":2,"done":{"handle":1}}
    {"id":3,"done":{"handle":2}}
    {"id":4,"done":{"handle":3}}
    {"id":5,"done":{"handle":4}}
    {"id":6,"result":{"animal":"m1","frames":7,"inside":2,"outside":3,"unknown":2,"seconds":2.000,"distance":8.000,"visits":1,"longest_visit":1.000,"first_visit_at":2.000}}
    {"id":6,"done":{"animals":1}}

## Scoring freezing

A tracker's jitter looks like movement from one frame to the next, and each lost frame cuts a bout in two. So take the speed `over` a short interval, and let a bout survive breaks of up to `max_break`. On a new connection, this finds bouts of at least 2 s under 20 mm/s:

    {"id":1,"call":"still","speed":20,"over":0.2}
    {"id":2,"call":"bouts","of":1,"at_least":2,"max_break":0.5}
    {"id":3,"call":"measure","of":2,"group":"control"}

In each result, `seconds` is the time frozen, and `longest_visit` is the most of it in one bout. These values suit a simulated track at 30 frames a second, with 0.3 mm of jitter and dropouts of up to 0.3 s. Check yours against a recording that was scored by hand, and bear in mind that:

- Only the two ends of an interval are compared, so **a mouse that goes out and back within an interval can count as still.** An interval also blurs the ends of a bout by up to half its length.
- **Make `max_break` at least `over` plus your longest dropout,** since a dropout also hides the speed on each side of it. Here that's 0.2 + 0.3 s, so a bout survives 9 lost frames in a row, and not 10. Take `over` as the whole number of frames that it's rounded to, which is at least one, and round the sum up to 0.001 s. Dropouts with no more than `over` of tracking between them may act as one, from the start of the first to the end of the last.
- **A larger `max_break` counts more movement as freezing.** A break counts as frozen even if the mouse really moved in it, and it joins rests that are too short by themselves. So a mouse that darts between short rests can score one long freeze. Choose the smallest that covers your dropouts.
- A lost frame adds no time, even in a bout. With stillness seen on both sides of it, a dropout within the limit costs just its own frames. At either end of a bout it costs up to `over` more. A longer one splits the bout, and so can one that's next to a movement. Whatever is then left with less than 2 s doesn't count at all, so **`seconds` can be short by far more than the share of frames lost.**
- `distance` adds up the recorded steps, jitter included. Positions are never smoothed or filled in.

## Freezing in a zone or a window

Find the bouts on the whole track, and then take the part of them that's in the zone. On a new connection:

    {"id":1,"call":"rectangle","from":[0,0],"to":[200,400]}
    {"id":2,"call":"still","speed":20,"over":0.2}
    {"id":3,"call":"bouts","of":2,"at_least":2,"max_break":0.5}
    {"id":4,"call":"all","of":[1,3]}
    {"id":5,"call":"measure","of":4,"group":"control"}

For a time bin, make the first handle a `window`. A bout needs its 2 s on the whole track, and any part of it counts, however short. So `seconds` is never more than the time in the zone or the window, and the `inside` frames of time bins add up to the whole track's. Don't make `bouts` of the combination: leaving the zone briefly would be a break, and count as frozen there. Bear in mind that:

- `visits` counts the parts, and not the bouts. A bout counts once each time that it enters the zone, and once in each bin that it reaches, so bins' `visits` don't add up. **Jitter at an edge multiplies `visits`:** a mouse that freezes on the outline can have hundreds in a minute.
- `longest_visit` is the longest unbroken run of frozen frames there. Each lost frame ends it, and so does the edge. For the number of bouts and the longest one, measure handle 3.

## Freezing after each touch of a probe

`after` gives one handle for the seconds after something happens, whenever each animal does it. On a new connection, this scores freezing in the 5 s after each touch of a probe, and leaves the touch itself out. As for a zone, it finds the bouts on the whole track first:

    {"id":1,"call":"circle","center":[450,0],"radius":15}
    {"id":2,"call":"after","of":1,"lasting":5}
    {"id":3,"call":"not","of":1}
    {"id":4,"call":"still","speed":20,"over":0.2}
    {"id":5,"call":"bouts","of":4,"at_least":2,"max_break":0.5}
    {"id":6,"call":"all","of":[2,3,5]}
    {"id":7,"call":"measure","of":6,"group":"control"}

Each result's `seconds` is the time frozen after all of that animal's touches. Bear in mind that:

- The 5 s run from the last frame of a touch, and any part of a bout that's within them counts. `visits` and `longest_visit` are about those parts, as for a zone, so a touch in the middle of a bout makes two visits of it.
- **A lost frame may have hidden a touch,** so the 5 s after it are unknown for handle 2, unless a touch that was seen puts them inside. That takes nothing from `seconds`. But with frequent dropouts few frames are outside, so handle 2's `visits` run together and its `not` is seldom inside.
- The `visits` of the probe itself count touches only if the mouse comes and goes cleanly. **Jitter multiplies them too,** while it rests at the probe's edge.

## The protocol

Each request and each reply is a line of JSON. A request has a whole-number `id` of your choosing, a `call` and that call's fields. It ends with one reply that has its `id` and either `done`, or an `error` and a `message`. The error is `invalid` for a missing, unknown or out-of-range field, and src/refusal.stet lists them all. A line that isn't valid JSON gets `not_a_request`, with a message that says where, and closes the connection. So does a line with no `id`. One that's too long, or has a running measurement's `id`, also gets an error with no `id`, and closes it. If you close your sending side while a measurement runs, a reply may begin with spaces: the server sends one for each second of waiting, to see that you're still there.

Lengths are in millimeters and times in seconds, and every number is rounded to three decimal places. A position is `[x, y]`. Frames count from 0, and frame n is at n / fps seconds.

### Tracks

| Call | Fields | What it does |
|-|-|-|
| `upload` | `group`, `animal`, `fps`, `frames` | Stores a track. Each frame is a position, or `null` where tracking was lost. |
| `groups` | | Lists the groups. |
| `tracks` | `group` | Lists a group's animals, with their `fps` and numbers of `frames`. |
| `remove` | `group`, `animal` | Removes a track. To replace one, remove it first. |

Send `null` for the whole of a lost frame, as in `[[0,0],null]`. `[null,null]` is `invalid`, and `[NaN,NaN]` isn't JSON at all.

Send a long track as several `upload` calls, in order. Give each the whole track's `frame_count`, and the number of its own first frame as `start`. The track is `stored` when its last frame arrives. Any `upload` that gets `invalid` or `out_of_memory` drops the connection's upload in progress, whatever its `start`, and later pieces get `out_of_order` until one starts at frame 0. Other invalid calls leave the upload alone.

### Handles

A handle stands for a condition, and can be used with any track. Each call below returns a `handle`. They count up from 1 on each connection, and last until that closes or you call `release` with the `handle`. Handles and measurements that were made from a released handle carry on as before.

| Call | Fields | A frame is inside if |
|-|-|-|
| `circle` | `center`, `radius` | the mouse is in the zone or on its outline |
| `rectangle` | `from`, `to` (opposite corners) | the same |
| `polygon` | `corners` | the same |
| `near_wall` | `of` (a zone), `within` | the mouse is at most that far from the zone's outline, on either side |
| `window` | `from`, `to` | its time is at least `from` and less than `to` |
| `still` | `speed`, and optionally `over` | the mouse's speed is less than that, in mm/s |
| `moving` | the same | its speed is that or more |
| `bouts` | `of`, `at_least`, and optionally `max_break` | it's in a run of inside frames that lasts at least that long, with any short breaks included |
| `after` | `of`, `lasting` | the mouse was inside that handle at this frame, or at one at most that long before |
| `not` | `of` | it's outside that handle |
| `all`, `any` | `of` (a list) | it's inside all of those handles, or any of them |

At each frame, a condition is **inside**, **outside** or **unknown**. A lost frame is always unknown. Where a tracked frame is unknown for one part of an `all` or an `any`, another part may settle it.

`at_least`, `lasting`, `over` and `max_break` go from 0 to 10 million seconds. The last two are 0 if they're left out.

**A speed** is taken over an interval of k steps, where k is `over` times the track's `fps`, rounded to the nearest whole number, halves up, and at least 1. For frame n, it's the straight distance from frame n − ⌈k/2⌉ to frame n + ⌊k/2⌋, divided by k / `fps`. It's unknown if either of those is lost or beyond the track. So without `over`, it's the step from the frame before, and is unknown at the first frame and just after a gap.

**A bout** is a run of frames inside `of` that lasts at least `at_least`. Neighboring runs are first joined across each break that lasts at most `max_break`, where n frames last n / `fps`. Frames before the first run or after the last are no break. A bout is *sure* if it's found with every frame that's unknown for `of` taken as outside, and *possible* if it's found with them all taken as inside. A tracked frame is inside if it lies in a sure bout, whatever `of` says of it. It's outside if it lies in no possible bout and isn't unknown for `of`. Otherwise it's unknown.

**`after`** looks at a tracked frame and those at most `lasting` before it, where frames that are n apart are n / `fps` apart, and nothing happened before frame 0. The frame is inside if any of them is inside `of`, outside if all of them are outside it, and otherwise unknown. So the stay in `of` is included, each return starts the time afresh, and the time runs on while tracking is lost.

### Measurements

| Call | Fields | What it does |
|-|-|-|
| `measure` | `of`, `group`, and optionally `animal` | Sends a `result` for each animal, in order of name, and then `done`. |
| `spans` | the same | Likewise, but a result lists `spans`, such as `{"start":0,"end":2,"verdict":"inside"}` for frames 0 and 1. While `more` is true, the next result continues that animal's list. |
| `cancel` | `measurement` (its `id`) | Ends it with the error `canceled`, unless it has just finished. |

Measurements run concurrently, so their replies may be interleaved, and you can go on sending requests. Each uses the tracks that were there when it was requested. In a result of `measure`:

- `inside`, `outside` and `unknown` count frames, and add up to `frames`.
- `seconds` is the time inside.
- `distance` adds up the steps that lead from a tracked frame to the next frame, where that's inside.
- `visits` counts the stays inside. Only an outside frame ends one.
- `longest_visit` is the most time inside during one visit. If the condition has a `still` or a `moving` in it, it's the longest unbroken run of inside frames instead, since the mouse may have moved while it was lost. But if such a handle is itself a `bouts`, it's the most time inside during one sure bout, where a lost frame neither ends the bout nor adds time. An `all` or an `any` with a list of one counts as that handle.
- `first_visit_at` is when the first visit began, or `null`.

### Limits

| Of | At most |
|-|-|
| A line | 1 MiB |
| A track | 10 million frames, at up to 10,000 a second, within a kilometer of 0 on each axis |
| The server | 1,000 groups of 1,000 animals, with names of 100 bytes, as memory allows |
| A connection | 10,000 handles, and 256 measurements in progress |
| A condition | 1,000 parts, counting each use of a handle, each join and each corner of a zone |

`STET_MEMORY` sets the server's memory limit, as in `STET_MEMORY=1G`, and there's a connection for each 8 MB of it. When memory is short, requests get `out_of_memory` and measurements end with `stopped`. With a limit of 500 MB or more, your connection and its handles carry on.

An `after` adds one part to those of its `of`. `over`, `max_break` and `lasting` add none, and a measurement's time doesn't grow with their size. On the longest track, a condition like the example's takes under a second, and the most complex, such as `bouts` nested 999 deep, takes about a minute. Large measurements queue for the cores. Addresses take turns, but tools at one address share a queue, so several of those can hold up its other large ones for a minute or more.

## What's proved, and what's tested

The proofs begin at a request that has been parsed, and end at the values in a reply. They don't rule out a panic, except in testing a point against a zone. That a valid request is carried out at all, and isn't refused or ignored, is only tested.

**Verdicts**

- Every frame of every track gets exactly the verdict that the section on handles gives it, however conditions are combined. That includes bouts with breaks, `after`, and times, intervals and speeds at any frame rate, where a speed is taken from a distance that's rounded to 0.001 mm. Turning a bout's `at_least` into a number of frames is only tested.
- A lost frame is unknown for every condition. `still` is unknown exactly there, and where an end of its interval is lost or beyond the track.
- A frame that's inside a `bouts` is inside its `of`, or lies between two such frames with at most `max_break` between them. Raising `max_break` never takes a frame out of that handle's inside frames.
- A frame is inside an `after` just if it's tracked, and it or a frame at most `lasting` earlier is inside its `of`. So a frame that's inside `of` is inside its `after`, and raising `lasting` never takes a frame out of that handle's inside frames.
- A circle or a rectangle contains just the points within it. A polygon contains its outline, and the points from which a ray crosses that an odd number of times. A point is near a wall just if some spot on the outline is that close.
- That each call builds the condition that it names, from its own fields, and replies with that condition's handle, is only tested.

**Totals and spans**

- The counts of frames inside, outside and unknown match the verdicts, and add up to the track's length.
- Distance is exactly the sum of the steps between neighboring tracked frames that end inside, so a gap adds nothing.
- The number of visits and the start of the first are exact.
- `longest_visit` is exact under each of its three rules: for a visit, for an unbroken run and for a sure bout. Two things are only tested: telling whether a condition has a speed in it, and that a lost frame doesn't end the longest visit if it has none.
- A result carries these totals unchanged, with its times to the nearest millisecond.
- Whatever `over`, `max_break` and `lasting` are, losing any of a track's frames can only turn verdicts into unknown. It never adds time inside, distance or visits. It never lengthens `longest_visit` if the condition has a speed in it, though it can join two visits to a place into a longer one.
- A track's pages of spans go from its first frame to its last with no gap or overlap, and come from the same verdicts as its totals.

**Handles and measurements**

- A handle keeps its meaning until it's released itself, and a new handle gets a number that hasn't been used.
- A measurement is given what its handle means, and the tracks that are there, when it's requested. It never looks up either again, and while its connection lasts, no request but its own `cancel` touches it. So a release or a removal can't disturb it.
- It measures each of its tracks once, in order, and is called `done` only after all their results are queued to be sent.
- That the measurement's task gets to run, that a cancel stops it, and that queued replies reach the socket in order are only tested.

**Tracks**

- A piece continues an upload only if it has the same names and rate, and starts where the last piece ended. An `invalid` upload leaves nothing to continue, and any other invalid call leaves the upload and the handles alone. Telling those two apart is only tested.
- Only a complete upload is stored. The stored track has the names, the rate and the frames of the pieces that were taken, rounded to three decimal places.
- A group holds each animal once, in order of name. A track is added just if its name is free and there's room, and adding or removing one leaves every other as it was. Only `remove` removes one.
- These are proved of one request at a time. That tools which race each see a whole change is only tested, and so are the replies to `groups` and `tracks`.

**Checked as the server runs:** the ranges of a request's fields, the room in memory, and any arithmetic that the compiler couldn't show to be safe.

**Only tested,** besides the above, are reading and writing JSON, most refusals, how long measurements take, how connections end, and that one outlasts a shortage of memory. A slow model, with its own geometry, is compared with the code on generated tracks in the plane, with polygons and at rates such as 29.97, and for freezing and `after`, on every track of seven frames between two spots. The real server runs on a simulated network, where what `measure` and `spans` send is compared with that model too. The three recipes for freezing are read from this page and tried there, with generated dropouts, zones and time bins. Cancels, racing uploads, slow readers and a release in the middle of a stream are tested there too. Scripts try the built server with the longest track, the largest `over`, `max_break` and `lasting`, many clients, tools that compete for too little memory, the longest lines amid crowds of readers, and tools that leave in the middle of a measurement.
