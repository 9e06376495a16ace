# Notes

## Open questions about the spec
None.

## Rules that must always hold
1. A tower too far out of line stops both the motion and the water.
2. Sprinklers never run over an excluded patch, in either direction of travel.
3. The liters credited to the map, wind and runoff add up exactly to the meter's total.
4. Each patch gets its own depth, whatever its neighbors want.
5. A map is taken whole or not at all.
6. A datagram that comes twice or late never repeats a command or undoes a newer one.
7. A job that's done has given each patch of its arc exactly its depth from the pipe, and no other
   patch anything, however often it was paused, faulted or kept waiting. It never gives more.
8. None of a job's water runs off.
9. No tower moves during a flush, and a flush never outlasts its seconds.
10. A flush's water is extra, and doesn't count toward a depth. A run that it cuts short, and that's
    then started again in the same direction, gives each patch from the pipe what it would have
    after a `stop`.
11. On a field with no mud holes a job never faults, however wet the ground is, unless a plain run
    or a mud hole had already left a tower over 100 mm out of line.
12. A second that was due before a command arrived is never simulated after it.

## Other rules
### Callers
- Datagrams carry no time, so rule 6 is kept for each socket by itself, while it's remembered.
  Between sockets, the last to arrive wins. A change that got `too_many_callers` isn't remembered,
  so a late copy of it can still be made.
- A caller can shut others out. About 20 `skip 86400` a second use all of the server's time, and
  `too_many_callers` refuses even a `stop`.

### Water
- The wanted depth is what leaves the pipe, so wind and runoff show as a shortfall. Every job, and
  every pass of a plain run, gives it again, whatever the patch has had before.
- A sprinkler's spray is a point, which waters only the patch below it.
- A stride's water is for the sector that the end tower takes it in. In a run or a job, a sprinkler
  on that sector's very edge waters it, unless `sprinklers` shows it over an excluded patch. So a
  forward stride stops a millimeter short of an excluded neighbor until the pulse has ended, which
  can add a second.
- Owed water is given the next time that a run has its sprinkler over the patch:
  - A sprinkler that trails is shut until it reaches the stride's sector, and the arm then stands
    while it makes up what it missed.
  - A job doesn't leave a sector while a patch there is owed water. Nor does a plain run that has
    gone its degrees park while a patch of its last stride is. The inner towers close up and the
    sprinklers finish, though a plain run gives up on a tower with no grip.
  - A plain run that's stopped or replaced just past a sector's edge can leave the inner patches
    owed a few strides' water, each 0.7% of their depth, or over 10% if a tower was bogged. The next
    plain run gives it, on top of its own.

### Runs and jobs
- With no job open, a map can be replaced, and a run reversed, without stopping. A new `start`
  counts its degrees from where the arm is, and finishes the stride that the last run began.
- A job's nearer end is measured from the end tower, to the millimeter. An arm that's inside the arc
  walks to an end too.
- A pass goes at full speed where it has nothing to give, and waits for the wind there too.
- A pass whose end tower is held at a sector's edge has begun that sector, and doesn't wait for room
  there again.

### Polls
- Outside a flush, `speed_percent` and `share_percent` are the plan for where the arm is, on firm
  ground, and are 0 unless it's running and not waiting. A sprinkler that has yet to reach its patch
  has a share of 0, and making up shows only in `valve`.
- `motor` and `valve` tell of the last second, but are off as soon as the machine stops, a job
  begins to wait, or a flush begins or ends. An end tower that a job holds has its `motor` off.
- A job that's cancelled while it's positioning, or waiting to begin a pass, shows the pass that was
  about to begin.

### Wind and ground
- The wind takes half a percent of the water for each km/h, and that lands on no patch. It's calm at
  first.
- The ground holds 30 mm, and the rest runs off, onto no other patch. It dries by 0.5 mm an hour,
  which doesn't lower the water that's counted as applied.
- A tower's wheels run on the outermost ring of its span, and lose 6% of their grip for each
  millimeter there over 20. A repair doesn't dry the ground. A tower's speed is rounded up to a
  whole millimeter a second, so a grip of 99 is as fast as 100.
- An end tower with no grip at all is a fault too, although the arm stays straight.
