import random
import ./field { sector_count }
import ./helpers {
  Brief, Moves, NearNorth, Shallow, Witness, dry_machine_after, machine_with,
  machine_with_a_trailing_span, map_from, order_for, patchwork, sectors_between,
}

fn Machine.run_job(edit self, order: Order) {
  @begin_job(order)
  while @mode == :running { @tick() }
}

test "a job walks to its arc dry and at full speed, and begins to water on arriving" {
  // The walk needn't be a whole number of strides.
  early = each(0..6)
  var machine = machine_with("0-71/0-27=20")
  machine.start(:forward, none)
  machine.run_for(early)
  before_ml = machine.ledger.meter_ml
  machine.begin_job(order_for(2, 3, 10))
  machine.run_for(1400 - early)
  expect machine.arm.tower_bearing(tower_count) == 10_000 and machine.ledger.meter_ml == before_ml

  machine.run_for(1)
  expect machine.is_valve_on[27] and machine.cycle_seconds() == 10
}

test "a job's speed and pulses follow each pass's shares" {
  var machine = machine_with("0/0-2=19,7,1")
  machine.begin_job(order_for(0, 0, 10))
  for (direction, shares) in [(Direction.forward, [10, 4, 1]), (:backward, [9, 3, 0])] {
    expect machine.mode == :running and machine.direction == direction
    var on_seconds = [0; 3]
    for _ in 0..70 * shares[0] {
      machine.tick()
      for ring in 0..3 {
        if machine.is_valve_on[ring] { on_seconds[ring] += 1 }
      }
    }

    expect machine.arm.tower_bearing(tower_count) == 2500
    for ring in 0..3 { expect on_seconds[ring] == 70 * shares[ring] }
    machine.run_for(70 * shares[0])
  }

  expect machine.mode == :stopped and machine.arm.tower_bearing(tower_count) == 0
  expect machine.ledger.patches_ml[..3] == [19 * 8960, 7 * 3 * 8960, 5 * 8960]
}

test "a job gives its arc exactly its depths, and nothing else any, however the arm was left" (
  moves: Moves,
  seed: u64,
  deepest: Shallow,
) {
  set_time_limit(120s)
  (first, last) = each<(Sector, Sector)>((0, 1), (70, 71), (71, 0))
  var machine = dry_machine_after(moves)
  machine.load_map(patchwork(seed, deepest))
  machine.run_job(order_for(first, last, 3))
  for sector in 0..sector_count {
    for ring in 0..ring_count {
      patch = Patch { sector, ring }
      depth = if sector == first or sector == last { machine.map.wanted(patch).mm() } else { 0 }
      expect machine.ledger.applied_ml(patch) == depth * ml_per_mm(ring)
    }
  }
}

test "beginning a job drops the water that a plain run left owed" {
  var machine = machine_with_a_trailing_span()
  machine.set_mud_hole(1, 0, 100)
  machine.run_job(order_for(1, 1, 10))
  expect machine.ledger.applied_ml(Patch { sector: 1, ring: 0 }) == 10 * 8960
}

test "once a job is done, a plain run gives the whole depth in one pass" {
  var machine = machine_with("0/0=10")
  machine.run_job(order_for(0, 0, 5))
  machine.run_until_parked(:forward, 5)
  expect machine.ledger.meter_ml == 20 * 8960 and machine.seconds == 2800
}

fn Machine.expect_to_wait(edit self, reason: Wait, seconds: Int) {
  (arm_then, meter_then) = (@arm, @ledger.meter_ml)
  for _ in 0..seconds {
    expect @wait() == reason and @mode == :running and not @is_valve_on.has(true)
    for number in 1..=tower_count { expect not @arm.tower(number).is_driving }
    @tick()
  }

  expect @arm == arm_then and @ledger.meter_ml == meter_then
}

test "a job waits while the wind is over its limit, but not on the way to its arc" {
  var machine = machine_with("1/0-27=10")
  machine.set_wind(21)
  machine.begin_job(order_for(1, 1, 10, 20))
  machine.run_for(700)
  expect machine.arm.tower_bearing(tower_count) == 5000
  machine.expect_to_wait(:wind, 50)

  machine.set_wind(20)
  machine.run_for(703)
  machine.set_wind(21)
  machine.expect_to_wait(:wind, 50)

  // What the lesser wind takes isn't made up.
  machine.set_wind(20)
  machine.run_for(697)
  expect machine.mode == :stopped and machine.ledger.meter_ml == 10 * 784 * 8960
  expect machine.ledger.wind_ml == 784 * 8960
}

test "no wind holds up a job without a limit, or a plain run after a job with one" {
  var machine = machine_with("0/0=5")
  machine.set_wind(100)
  machine.run_job(order_for(0, 0, 5))
  machine.set_wind(0)
  machine.run_job(order_for(0, 0, 5, 0))
  machine.set_wind(100)
  machine.run_until_parked(:forward, 5)
  expect machine.seconds == 2100
}

test "a pass waits at a sector's edge until each patch there has room for its whole share" {
  // The first pass leaves 20 mm in sector 0, and 10 mm take 80 quarters of an hour to dry.
  var machine = machine_with("0/{each(0, 26)}=40")
  machine.begin_job(order_for(0, 1, 20))
  machine.run_for(2800 + 700 + 700)
  expect machine.arm.tower_bearing(tower_count) == 5000 and machine.direction == :backward

  // This wind would take half of the share, but it may not last.
  machine.set_wind(100)
  machine.expect_to_wait(:ground, 80 * 900 - 4200)
  machine.set_wind(0)
  machine.run_for(2800)
  expect machine.mode == :stopped and machine.ledger.runoff_ml == 0
}

test "ground that a plain run has soaked holds up a job only if it has a share there" {
  var machine = machine_with("0/0=100")
  machine.run_until_parked(:forward, 5)
  (blocks, wait) = each<(Str, Wait?)>(("0/0=1", :ground), ("0/1=30", none), ("0/0-1=x,30", none))
  machine.load_map(map_from(blocks))
  machine.begin_job(order_for(0, 0, 30))
  expect machine.wait() == wait
}

test "stopping and resuming a job every second doesn't change its water" {
  var steady = machine_with("1/0-27=7 1/5=x 2/6=x"), jerky = copy steady
  steady.run_job(order_for(1, 1, 4))
  jerky.begin_job(order_for(1, 1, 4))
  while jerky.has_open_job() {
    jerky.stop()
    jerky.resume_job()
    jerky.tick()
  }

  expect jerky.ledger == steady.ledger
}

test "a fault at either edge of the arc pauses a job until it's repaired and resumed" {
  var machine = machine_with("1/0-27=10")
  machine.set_mud_hole(tower_count, each(1, 2), 0)
  machine.run_job(order_for(1, 1, 10))
  expect machine.mode == :faulted(:end_tower_stuck)
  expect machine.resume_job() fails :needs_repair

  machine.repair()
  machine.run_for(100)
  expect machine.mode == :stopped and machine.has_open_job()

  machine.resume_job()
  machine.run_for(1400)
  expect machine.job?.stage is some(:done(_)) and machine.ledger.meter_ml == 10 * 784 * 8960
}

test "a resume changes nothing unless the job is paused" {
  var machine = machine_with("1/0-27=10")
  machine.begin_job(order_for(1, 1, 10, 5))
  machine.run_for(each(3, 703))
  machine.set_wind(each(0, 6))
  before = machine
  machine.resume_job()
  expect machine.mode == before.mode and machine.job == before.job and machine.arm == before.arm
  expect machine.cycle == before.cycle and machine.is_valve_on == before.is_valve_on
}

test "a cancel drops what's owed and the rest of the stride, so the next run gives just its own" {
  // Tower 1 bogs down just short of sector 1, and the end tower goes on into it.
  var machine = machine_with("0/0=5 1/0=10")
  machine.begin_job(order_for(0, 1, 30))
  machine.run_for(680)
  machine.set_mud_hole(1, 0, 0)
  machine.run_for(each(60..70))
  machine.cancel_job()
  expect machine.mode == :stopped and machine.job?.stage is some(:cancelled(_))

  machine.set_mud_hole(1, 0, 100)
  machine.run_until_parked(:forward, 1)
  expect machine.ledger.applied_ml(Patch { sector: 1, ring: 0 }) == 2 * 8960
}

fn Machine.get_going(edit self) {
  if @mode is :faulted(_) { @repair() }
  if @has_open_job() { @resume_job() }
}

type Trouble = pause | gust(WindKmh) | hole(TowerNumber, NearNorth, Grip) | bog(TowerNumber)
type Spell = Int where 0 <= it <= 1500
type Troubles = List<(Spell, Trouble, Brief)> where it.size <= 12
type Deep = Int where 1 <= it <= 45
type Coarse = Int where 10 <= it <= 30

test "whatever befalls a job, it gives its arc just its depths from the pipe, and none runs off" (
  moves: Moves,
  seed: u64,
  deepest: Deep,
  pass_mm: Coarse,
  ends: (NearNorth, NearNorth),
  troubles: Troubles,
) {
  set_time_limit(120s)
  sectors = sectors_between(ends)
  var witness = Witness { machine: dry_machine_after(moves) }
  witness.machine.load_map(patchwork(seed, deepest))
  witness.machine.begin_job(order_for(sectors[0], sectors[sectors.size - 1], pass_mm, 50))
  for (spell, trouble, seconds) in troubles {
    witness.run_for(spell)
    edit machine = witness.machine
    match trouble {
      :pause => machine.stop()
      :gust(kmh) => machine.set_wind(kmh)
      :hole(tower, near, grip) => machine.set_mud_hole(tower, near.sector, grip)
      :bog(tower) => machine.set_mud_hole(tower, machine.arm.tower_sector(tower), 0)
    }

    witness.run_for(seconds)
    witness.machine.get_going()
  }

  witness.machine.set_wind(min(witness.machine.wind.kmh, 50))
  while witness.machine.has_open_job() {
    expect witness.machine.seconds < 20 * 86_400
    witness.machine.get_going()
    witness.run_for(10)
  }

  for sector in 0..sector_count {
    for ring in 0..ring_count {
      patch = Patch { sector, ring }
      depth = if sectors.has(sector) { witness.machine.map.wanted(patch).mm() } else { 0 }
      expect witness.piped_ml[patch.index()] == depth * ml_per_mm(ring)
    }
  }

  ledger = witness.machine.ledger
  expect ledger.meter_ml == witness.piped_ml.sum() and ledger.runoff_ml == 0
  expect witness.machine.job?.planned_ml == ledger.meter_ml
}

test "a fault or a stop in any of a sector's last seconds loses no water beside an exclusion" {
  // The arm turns back at 5 degrees after 980 s, and ends at north.
  var machine = machine_with("0/0-27=14 0/3=5 1/0-13=x 71/7-20=x")
  machine.begin_job(order_for(0, 0, 7))
  machine.run_for(each(0, 980) + each(965..985))
  tower = each(1, 4, 7)
  machine.set_mud_hole(tower, machine.arm.tower_sector(tower), 0)
  if each(false, true) { machine.stop() }
  for _ in 0..3000 {
    machine.tick()
    machine.get_going()
  }

  expect machine.job?.stage is some(:done(_))
  for ring in 0..ring_count {
    depth = if ring == 3 { 5 } else { 14 }
    expect machine.ledger.applied_ml(Patch { sector: 0, ring }) == depth * ml_per_mm(ring)
  }

  expect machine.ledger.meter_ml == machine.job?.planned_ml
}

// Leaves each tower's track dry or soaked, sector by sector.
fn Machine.soak_some_tracks(edit self, seed: u64) {
  var rng = random.new(seed)
  for near in NearNorth.all {
    for tower in 1..=tower_count {
      ring = tower * field.rings_per_span - 1
      _ = @ground.soak(Patch { sector: near.sector, ring }, rng.below(2) * 30 * ml_per_mm(ring))
    }
  }
}

// A job, which is cancelled after some seconds or else left to finish.
data Errand { ends: (NearNorth, NearNorth), seed: u64, cancel_after: Spell? }
type Errands = List<Errand> where 1 <= it.size <= 4

test "with no mud holes a job never faults, and gets done, whichever tracks are soaked" (
  moves: Moves,
  errands: Errands,
) {
  set_time_limit(120s)
  var machine = dry_machine_after(moves)
  for errand in errands {
    sectors = sectors_between(errand.ends)
    machine.soak_some_tracks(errand.seed)
    machine.load_map(patchwork(errand.seed, 4))
    machine.begin_job(order_for(sectors[0], sectors[sectors.size - 1], 2))
    machine.run_for(errand.cancel_after else 86_400)
    expect machine.mode is not :faulted(_)
    expect errand.cancel_after is not none or machine.job?.stage is some(:done(_))
    if machine.has_open_job() { machine.cancel_job() }
  }
}

// Whether the end tower has to stand still in a job's next second. `hole` is the tower that's in
// one.
fn Machine.is_due_a_hold(self, hole: TowerNumber?) -> Bool {
  [1, 2, 3, 4, 5, 6].any(number => {
    hole != number and @arm.offset_mm(number) * @direction.sign < -200
  })
}

test "a job's walk stands still just while a tower is over 200 mm behind, and not in a mud hole" (
  seed: u64,
  hole: (TowerNumber, Grip),
) {
  var machine = machine_with("0-71/0=5")
  machine.soak_some_tracks(seed)
  for near in NearNorth.all { machine.set_mud_hole(hole.0, near.sector, hole.1) }
  goal = each(2, 69)
  machine.begin_job(order_for(goal, goal, 5))
  while machine.job?.stage is some(:positioning) {
    is_held = machine.is_due_a_hold(if hole.1 < 100 { hole.0 } else { none })
    before = machine.arm.tower(tower_count)
    expect machine.is_working()
    machine.tick()
    if machine.mode is :faulted(_) { return }
    after = machine.arm.tower(tower_count)
    expect (after.position_mm == before.position_mm) == is_held and after.is_driving != is_held
  }
}

test "a pass whose end tower is held at the edge begins to water, and doesn't then wait for room" {
  // A run parks with tower 5 left behind. Sector 1 has room for its share and no more.
  var machine = machine_with("1/0-27=30")
  machine.start(:forward, 5)
  machine.run_for(690)
  machine.set_mud_hole(5, 0, 0)
  machine.run_for(10)
  machine.set_mud_hole(5, 0, 100)

  machine.begin_job(order_for(1, 1, 30))
  machine.tick()
  expect machine.arm.tower(tower_count).position_mm == sector_mm
  expect machine.is_valve_on[27] and machine.arm.tower(5).is_driving and machine.wait() is none

  machine.run_for(5000)
  expect machine.job?.stage is some(:done(_)) and machine.ledger.runoff_ml == 0
}
