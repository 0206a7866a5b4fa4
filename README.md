# Mouse track measurements

A server that measures recorded mouse tracks. Analysis tools upload tracks over TCP, create handles for zones, time windows, stillness and bouts, and combine them. The server then reports each animal's spans of frames, or its visits, durations and distance.

    stet build
    tmp/main --listen 127.0.0.1:9000

Tracks are kept in memory and shared by all connections. There's no sign-in, so listen only where you trust every caller.

## An example: still while near the wall

Save this as example.txt:

    {"id":1,"call":"upload","group":"control","animal":"m1","fps":1,"frames":[[200,200],[10,200],[10,203],null,[10,203],[14,206],[90,206]]}
    {"id":2,"call":"rectangle","from":[0,0],"to":[400,400]}
    {"id":3,"call":"near_wall","of":1,"within":50}
    {"id":4,"call":"still","speed":20}
    {"id":5,"call":"all","of":[2,3]}
    {"id":6,"call":"measure","of":4,"group":"control"}

Send it from bash, and read the replies:

    (cat example.txt >&3; head -n 7 <&3) 3<>/dev/tcp/127.0.0.1/9000

They are:

    {"id":1,"done":{"frames":7,"stored":true}}
    {"id":2,"done":{"handle":1}}
    {"id":3,"done":{"handle":2}}
    {"id":4,"done":{"handle":3}}
    {"id":5,"done":{"handle":4}}
    {"id":6,"result":{"animal":"m1","frames":7,"inside":2,"outside":3,"unknown":2,"seconds":2.000,"distance":8.000,"visits":1,"longest_visit":1.000,"first_visit_at":2.000}}
    {"id":6,"done":{"animals":1}}

## The protocol

Each request and each reply is a line of JSON. A request has a whole-number `id` of your choosing, a `call` and that call's fields. It ends with one reply that has its `id` and either `done`, or an `error` and a `message`. The error is `invalid` for a missing, unknown or out-of-range field, and src/refusal.stet lists the others. If you close your sending side while a measurement runs, a reply may begin with spaces: the server sends one for each second of waiting, to see that you're still there.

Lengths are in millimeters and times in seconds, and every number is rounded to three decimal places. A position is `[x, y]`. Frames count from 0, and frame n is at n / fps seconds.

### Tracks

| Call | Fields | What it does |
|-|-|-|
| `upload` | `group`, `animal`, `fps`, `frames` | Stores a track. Each frame is a position, or `null` where tracking was lost. |
| `groups` | | Lists the groups. |
| `tracks` | `group` | Lists a group's animals, with their `fps` and numbers of `frames`. |
| `remove` | `group`, `animal` | Removes a track. |

Send a long track as several `upload` calls, in order. Give each the whole track's `frame_count`, and the number of its own first frame as `start`. The track is `stored` when its last frame arrives.

### Handles

A handle stands for a condition, and can be used with any track. Each call below returns a `handle`. They count up from 1 on each connection, and last until that closes or you call `release` with the `handle`. Handles and measurements that were made from a released handle carry on as before.

| Call | Fields | A frame is inside if |
|-|-|-|
| `circle` | `center`, `radius` | the mouse is in the zone or on its outline |
| `rectangle` | `from`, `to` (opposite corners) | the same |
| `polygon` | `corners` | the same |
| `near_wall` | `of` (a zone), `within` | the mouse is at most that far from the zone's outline, on either side |
| `window` | `from`, `to` | its time is at least `from` and less than `to` |
| `still` | `speed` | the mouse came from the frame before at less than that speed, in mm/s |
| `moving` | `speed` | it came at that speed or more |
| `bouts` | `of`, `at_least` | it's in an unbroken run of inside frames that lasts at least that long |
| `not` | `of` | it's outside that handle |
| `all`, `any` | `of` (a list) | it's inside all of those handles, or any of them |

At each frame, a condition is **inside**, **outside** or **unknown**. A lost frame is always unknown. So is the speed at the first frame and just after a gap, though another part of an `all` or an `any` may settle such a frame. A run that's too short for a bout is unknown if the unknown frames around it could have made it long enough.

### Measurements

| Call | Fields | What it does |
|-|-|-|
| `measure` | `of`, `group`, and optionally `animal` | Sends a `result` for each animal, in order of name, and then `done`. |
| `spans` | the same | Likewise, but a result lists `spans`, such as `{"start":0,"end":2,"verdict":"inside"}` for frames 0 and 1. While `more` is true, the next result continues that animal's list. |
| `cancel` | `measurement` (its `id`) | Ends it with the error `canceled`, unless it has just finished. |

Measurements run concurrently, so their replies may be interleaved, and you can go on sending requests. Each uses the tracks that were there when it was requested. In a result of `measure`:

- `inside`, `outside` and `unknown` count frames, and add up to `frames`.
- `seconds` is the time inside.
- `distance` adds up the steps that lead from a tracked frame to the next frame, where that's inside.
- `visits` counts the stays inside. Only an outside frame ends one.
- `longest_visit` is the most time inside during one visit. If the condition has a `still` or a `moving` in it, it's the longest unbroken run of inside frames instead, since the mouse may have moved while it was lost.
- `first_visit_at` is when the first visit began, or `null`.

### Limits

| Of | At most |
|-|-|
| A line | 1 MiB |
| A track | 10 million frames, at up to 10,000 a second, within a kilometer of 0 on each axis |
| The server | 1,000 groups of 1,000 animals, with names of 100 bytes, as memory allows |
| A connection | 10,000 handles, and 256 measurements in progress |
| A condition | 1,000 parts, counting each use of a handle, each join and each corner of a zone |

On the longest track, a condition like the example's takes under a second, and the most complex takes about 25 seconds. Large measurements queue for the cores. Addresses take turns, but tools at one address share a queue, so several of those can hold up its other large ones for a minute or more.

## What's proved, and what's tested

The proofs begin at a request that has been parsed, and end at the values in a reply. They cover calls that return, so they don't rule out a panic, except in testing a point against a zone.

**Verdicts**

- Every frame of every track gets exactly the verdict that the table of handles gives it, however conditions are combined. That includes bouts, and times and speeds at any frame rate, where a speed is taken from a step that's rounded to 0.001 mm.
- A lost frame is unknown for every condition. `still` is unknown exactly at the first frame, at a lost one and just after a lost one.
- A circle or a rectangle contains just the points within it. A polygon contains its outline, and the points from which a ray crosses that an odd number of times. A point is near a wall just if some spot on the outline is that close.
- That each call builds the condition that it names, from its own fields, is only tested.

**Totals and spans**

- The counts of frames inside, outside and unknown match the verdicts, and add up to the track's length.
- Distance is exactly the sum of the steps between neighboring tracked frames that end inside, so a gap adds nothing.
- The number of visits, the longest and the first are exact. A result carries these totals unchanged, with its times to the nearest millisecond.
- Losing any of a track's frames can only turn verdicts into unknown. It never adds time inside, distance or visits. It never lengthens `longest_visit` if the condition has a speed in it, though it can join two visits to a place into a longer one. Telling whether a condition has a speed in it is only tested.
- A track's pages of spans go from its first frame to its last with no gap or overlap, and come from the same verdicts as its totals.

**Handles and measurements**

- A handle keeps its meaning until it's released itself, and a new handle gets a number that hasn't been used.
- A measurement is given what its handle means, and the tracks that are there, when it's requested. It never looks up either again, and while its connection lasts, no request but its own `cancel` touches it. So a release or a removal can't disturb it.
- It measures each of its tracks once, in order, and is called `done` only after all their results are queued to be sent.
- That the measurement's task gets to run, that a cancel stops it, and that queued replies reach the socket in order are only tested.

**Tracks**

- An upload takes a piece only if it's the next of that track, and only a complete upload is stored. The stored track has the names, the rate and the frames that were sent, rounded to three decimal places.
- A group holds each animal once, in order of name. A track is added just if its name is free and there's room, and adding or removing one leaves every other as it was. Only `remove` removes one.
- These are proved of one request at a time. That tools which race each see a whole change is only tested, and so are the replies to `groups` and `tracks`.

**Checked as the server runs:** the ranges of a request's fields, the room in memory, and any arithmetic that the compiler couldn't show to be safe.

**Only tested,** besides the above, are reading and writing JSON, most refusals, and how connections end. A slow model, with its own geometry, is compared with the code on generated tracks in the plane, with polygons and at rates such as 29.97. The real server runs on a simulated network, where what `measure` and `spans` send is compared with that model too. Cancels, racing uploads, slow readers and a release in the middle of a stream are tested there. Scripts try the built server with the longest track, many clients, tools that compete for too little memory, and tools that leave in the middle of a measurement.
