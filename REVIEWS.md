# Reviews

## 2027-01-09, after the flush was added
**No bug was found.** All of this was tried on the built server, over loopback:
- About 3,000 random sessions of up to three jobs, with exclusions, mud, wind, stops and repairs.
  Every job got done, with exactly its liters and no runoff. In calm, each patch had just its depth.
- About 3,700 plain turns, either way, from odd starting points, with depths of up to 29 mm. Every
  patch was within 1%.
- About 6,600 runs cut short by a flush, each against the same run cut short by `stop`. Every flush
  ended on time with the right liters, and moved no tower. The runs differed only as in 3 and 4.
- Odd numbers and text, the limits of the arguments, maps of 65 KB, and the longest job (under 3 s).
- Repeated, late and back-to-back datagrams, eight callers at once, IPv6, and a server that was
  suspended for 30 s. Polls from an address other than loopback weren't tried.

### For the owner to decide
These look deliberate, but could hurt a user. Each was seen on a fresh server with a time scale of
0. All but the first are named in NOTES.md.

1. **A new socket can be taken for an old one, and its command dropped with an `ok`.** A caller is
   known by its address and port, and the system hands a closed port out again. A socket sent
   `1 stop` and closed, and another caller started the machine. A new socket on the first one's port
   then sent `1 stop`. It got `ok 1`, and the machine kept running. This happens by chance to a
   script that opens a socket for each command: of 1,000 that each sent `1 skip 1`, all got `ok 1`,
   and 989 seconds passed. The server can't tell these from repeats. Should the protocol tell
   callers to keep their numbers rising across sockets?
2. **A flush can run no sprinkler at all, and still say `ok`.** After `map 0-71/0-27=5 1/0-27=x`,
   `job 0 0 5` and `skip 2000`, the arm is parked on the edge of excluded sector 1. `flush 140` and
   `skip 140` then use no water. The ticket says that every sprinkler runs, and the spec says never
   over an excluded patch. Is it right that the spec wins?
3. **A long flush can fault the next run.** `map 0-71/0-27=5 0/27=x`, `flush 3600`, `skip 3600`,
   `start forward 10` and `skip 9000` end `faulted out_of_line 6`, at 0.392 degrees. With `stop` in
   place of the flush, the run finishes. So the ticket's "what it would have after a `stop`" can
   take a repair and another start. A job's water can do the same to the next job's walk, which is
   always at full speed: `map 0-71/0-27=25 0-71/24-27=x`, `job 0 3 25`, `skip 20000` and
   `job 71 71 25` took six repairs to finish.
4. **A run that's reversed after a flush can give a little more than after a `stop`.** Send
   `map 0-71/0-27=7 71/2-15=20 1/3-26=20 69-70/20=9 4/1-18=20 1-4/11-19=x`, `start forward`,
   `skip 993`, `flush 3600` and `skip 3600`. Then `start backward 2` uses 20120.832 liters, against
   20118.336 with `stop` in place of the flush. Does the ticket's rule cover a reversed run?
5. **Water that's still owed can put a later run 11% over its depth.** Send `map 0-71/0-27=10`,
   `start forward`, `skip 1380`, `mud 1 0 0`, `skip 130`, `stop`, `mud 1 0 100`, `start backward 5`
   and `skip 9000`. Then `start forward 15` gives rings 0 to 3 of sector 1 11.1 mm. No poll shows
   what's owed.
6. **Anyone who can reach the port can hold off a `stop`.** Behind 100 `skip 86400` from one socket,
   another's `stop` waited 6 s. Changes from 100,000 addresses took 4 s to send, and then a new
   caller's `stop` got `too_many_callers`, with the machine still running.

## 2027-01-09, again, where the first review didn't look
**One small bug was found, in what a poll shows.** No water was wrong. All of this was tried on the
built server, over loopback:
- About 4,800 random sessions, with the polls checked against each other in 1.3 million single
  seconds: valves against the meter, motors against movement, and offsets against bearings.
- About 2,700 jobs, a sector at a time, against a model written from the README: the walk, its ties,
  the passes, their directions, shares and speeds, and 12,000 waits for the ground. All agreed.
- About 640 turns with depths of up to 100 mm, each patch checked up to 59 mm and the meter above
  that. About 1,150 runs in pieces, with 15,000 repairs between them. All were within 1%.
- Time scales of 1, 60 and 3600 under constant polling, which each matched `skip` exactly.
- The real two minutes of a caller's memory, a full table of callers emptying, 4,500 changes sent
  without waiting, and callers that close before their reply.
- Bad options, a port in use, an IPv4-mapped address, a restart while busy, and memory over 200,000
  changes.
- 1,200 simulated days of watering. The longest reply was then 815 bytes, so 400 is enough padding.
  Polls from an address other than loopback still weren't tried.

### Bug
**A `map` during a plain run makes every valve show `off`, though the water never stopped.**
- Input, at a time scale of 0: `map 0-71/0-27=5`, `start forward`, `skip 100`, the same `map` again,
  and `sprinklers`.
- Right answer: 28 valves `on`. NOTES.md says that `valve` tells of the last second, unless the
  machine stops, a job begins to wait, or a flush begins or ends. None of those happened, and the
  map excludes nothing. All 28 ran in that second, for 50.176 liters, and showed `on` before the
  `map`.
- What it did: 28 valves `off`, with `mode running`, every motor `on` and every share 100.0. That
  lasts until the next simulated second, so at a time scale of 0, until the next `skip`.

### For the owner to decide
These look deliberate too, and are numbered on from the list above. Each was seen on a fresh server,
with a time scale of 0 unless another is given.

7. **After a suspension, a run is charged with time from before it began.** At a time scale of 3600,
   send `map 0-71/0-27=5`, and suspend the server for 100 s. Once it's awake, send `start forward`,
   and `stop` as soon as that's answered. The arm runs for a whole simulated day between them, and
   uses 8,670,412.8 liters. NOTES.md says that missed time is made up a day at a time, but not that
   commands land in the middle of it. Should they wait until it's made up?
8. **A job can fault on its own water, with no mud hole and no flush.** `map 0-71/0-23=30`,
   `job 0 0 5` and `skip 20000` end `faulted out_of_line 6`, in pass 5 of 6. It takes three repairs
   to finish. So does `map 0-71/0-27=30 1/24-27=x` with `job 0 3 5`. Light passes go at full speed,
   and the end tower's track is dry while tower 6's is wet. Should a job slow down or wait for that?
9. **Owed water piles up, so the 11% in 5 is no limit.** Send `map 0-71/0-27=10`, `start forward`,
   `skip 1380` and `mud 1 0 0`. Run forward to 5.3 degrees and back to 4.95, ten times. Send
   `mud 1 0 100`, `start backward 5` and `skip 9000`. Then `start forward 15` gives rings 0 to 3 of
   sector 1 22 mm in one pass. That only brings them level with the other rings.
10. **A late `start` can undo its own socket's `stop`,** in two cases that NOTES.md names. After
    `1 start forward` and `2 stop`, a copy of the first got `stale` at 118 s, but started the
    machine at 121 s, although the socket had polled every second. And when both got
    `too_many_callers`, a copy of the first started it 7 s later.
11. **`stale` doesn't tell a caller whether its change was made.** After `1 skip 100` and
    `2 wind 5`, sending the first again gets `error 1 stale`, although it ran. A caller that lost
    the first reply, and tries again under a new number, skips twice. Should README.md tell callers
    to wait for each reply before they send the next change?
