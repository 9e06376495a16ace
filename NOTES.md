# Notes

## Open questions about the spec
None.

## Rules that must always hold
1. A tower too far out of line stops both the motion and the water.
2. Sprinklers never run over an excluded patch, in either direction of travel.
3. The liters credited to the map, wind and runoff add up exactly to the meter's total.
4. Each patch gets its own depth, whatever its neighbors want.
5. A map is taken whole or not at all.
6. A datagram that comes twice or late never repeats a command or undoes a newer one.
7. A job that's done has given each patch of its arc exactly its depth from the pipe, and no other
   patch anything, however often it was paused, faulted or kept waiting. It never gives more.
8. None of a job's water runs off.
9. No tower moves during a flush, and a flush never outlasts its seconds.
10. A flush's water is extra, and doesn't count toward a depth. A run that it cuts short, and that's
    then started again in the same direction, gives each patch from the pipe what it would have
    after a `stop`.
11. On a field with no mud holes a job never faults, however wet the ground is, unless a plain run
    or a mud hole had already left a tower over 100 mm out of line.
12. A second that was due before a command arrived is never simulated after it.

Rules 1 to 6 hold during a job or a flush too.

## Other rules
- Anyone who can reach the port may drive the machine. They can also shut others out: about 20
  `skip 86400` a second use all of the server's time, and while 100,000 sockets are remembered a new
  caller can't even `stop`.
- A restart gives a dry field, an empty map, a parked arm and no job.
- The wanted depth is what leaves the pipe. Wind and runoff show as a shortfall.
- A sprinkler's spray is a point, which waters only the patch below it. What the wind carries off
  lands on no patch.
- Water is still owed after a plain run is cut short. One that's stopped or replaced just past a
  sector's edge can leave the inner patches owed a few strides' water, each 0.7% of their depth, or
  over 10% if a tower was bogged. The next plain run gives it, on top of its own.
- Datagrams carry no time, so rule 6 is kept for each socket by itself, and for two minutes. Between
  sockets, the last to arrive wins. A change that got `too_many_callers` isn't remembered, so a late
  copy of it can still be made.
- The end tower moves in strides of 250 mm. For each stride, a sprinkler runs a second for each
  millimeter that its patch wants, or in a job, of the pass's share. So a slipping end tower takes
  longer, but gives no more water.
- A stride's water is for the sector that the end tower takes it in. A sprinkler that trails is
  shut until it reaches that sector, and the arm then waits while it makes up what it missed.
- A plain run that has gone its degrees doesn't park while a patch of its last stride is owed water.
  The inner towers close up first, and the sprinklers finish. It doesn't wait for a tower with no
  grip. A job doesn't leave a sector while a patch there is owed water.
- In a run or a job, a sprinkler on the very edge of the stride's sector waters that sector, unless
  `sprinklers` shows it over an excluded patch. So a forward stride stops a millimeter short of an
  excluded neighbor until the pulse has ended, which can add a second.
- What a patch misses is given the next time a run has its sprinkler there, unless a new map changes
  that patch, or a job is begun or cancelled.
- Outside a flush, `speed_percent` and `share_percent` are the plan for where the arm is, on firm
  ground, and are 0 unless it's running and not waiting. A sprinkler that's waiting to reach its
  patch has a share of 0, and making up shows only in `valve`. `motor` and `valve` tell of the last
  second, but are off as soon as the machine stops, a job begins to wait, or a flush begins or ends.
- A map that's loaded during a run or a flush shuts the sprinklers that it excludes at once, and the
  others follow it from the next second. Until then their valves stay as they were, as they all do
  through a `wind`, a second `flush`, or a `start` or `job` that replaces a plain run.
- While a job holds its end tower for one that's behind, the end tower's `motor` is off. If that's
  at a sector's edge, the pass has begun the sector, and doesn't wait for room there again.
- A flush's water can make a tower slip, like any other. The next plain run may then be slower, or
  fault. If it turns back at a sector's edge, it may also pay some owed water there that would have
  stayed owed. What's called for doesn't change.
- With no job open, a map can be replaced, and a run reversed, without stopping. A new `start`
  replaces the old one's degrees, and counts from where the arm is. A stride that one run began is
  finished by the next, and is watered only once.
- Beginning or cancelling a job drops the rest of the stride that's under way, with its water. The
  next stride begins where the arm is.
- Every job, and every pass of a plain run, gives the wanted depth again, whatever the patch has had
  before.
- A job's nearer end is measured from the end tower, to the millimeter. An arm that's inside the arc
  walks to an end too, and no wind holds it up until it's there.
- A pass crosses the whole arc, and goes at full speed where it has nothing to give. It waits for
  the wind there too.
- A job that's cancelled while it's positioning, or waiting to begin a pass, shows the pass that was
  about to begin.
- The wind takes half a percent of the water for each km/h. It's calm at first.
- The ground holds 30 mm, and the rest runs off, onto no other patch. It dries by 0.5 mm an hour,
  which doesn't lower the water that's counted as applied.
- A tower's wheels run on the outermost ring of its span, and lose 6% of their grip for each
  millimeter there over 20. A repair doesn't dry the ground. A tower's speed is rounded up to a
  whole millimeter a second, so a grip of 99 is as fast as 100.
- An end tower with no grip at all is a fault too, although the arm stays straight.
- `stop` doesn't clear a fault, and the machine stays stopped after a repair.
