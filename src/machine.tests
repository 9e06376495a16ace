import math
import ./field { sector_count }
import ./helpers {
  Brief, Moves, Shallow, dry_machine_after, machine_with, machine_with_a_trailing_span, map_from,
  one_second_ml, patchwork,
}

// The tests of jobs and flushes use this too. Only this file can give them a method.
fn Machine.run_until_parked(edit self, direction: Direction, degrees: Degrees) {
  @start(direction, degrees)
  while @mode == :running { @tick() }
}

test "a run parks after exactly its degrees" {
  var machine = Machine()
  direction = each(Direction.all)
  machine.start(direction, 10)
  machine.run_for(1399)
  expect machine.mode == :running

  machine.run_for(1000)
  expect machine.mode == :stopped
  expect machine.arm.tower_bearing(tower_count) == 10_000 * direction.sign
}

test "a run without an end circles until it's stopped" {
  var machine = Machine()
  machine.start(:forward, none)
  machine.run_for(140 * 400)
  machine.stop()
  machine.run_for(100)
  expect machine.arm.tower_bearing(tower_count) == 400_000
}

test "a start in the other direction reverses a run without a stop" {
  (first, second) = each((Direction.forward, Direction.backward), (:backward, :forward))
  var machine = Machine()
  machine.start(first, none)
  machine.run_for(280)
  machine.start(second, none)
  machine.run_for(700)
  expect machine.mode == :running and machine.direction == second
  expect machine.arm.tower_bearing(tower_count) == 3000 * second.sign
}

test "a new start replaces the old one's degrees, and counts from where the arm is" {
  var machine = Machine()
  machine.start(:forward, 3)
  machine.run_for(140)
  if each(false, true) { machine.stop() }

  // The first run had two degrees left. Without an end, 1,400 s is ten degrees.
  (degrees, bearing) = each<(Degrees?, Int)>((1, 2000), (5, 6000), (none, 11_000))
  machine.start(:forward, degrees)
  machine.run_for(1400)
  expect machine.arm.tower_bearing(tower_count) == bearing
  expect (machine.mode == :running) == (degrees is none)
}

test "a patch's area is that of its part of the circle" {
  ring_width_m = 360.0 / math.tau / 4.0
  for ring in 0..ring_count {
    area = math.pi * (F64(ring + 1).powi(2) - F64(ring).powi(2)) * ring_width_m.powi(2) / 72.0
    expect (F64(ml_per_mm(ring)) / 1000.0 / area - 1.0).abs() < 0.001
    expect nozzle_ml_per_second(ring) * strides_per_sector == ml_per_mm(ring)
  }
}

test "the deepest patch sets the speed, and the others get a share of the time" {
  var machine = machine_with("0/0=20 0/1=5")
  machine.start(:forward, none)
  var on_seconds = [0; 3]
  for _ in 0..200 {
    machine.tick()
    for ring in 0..3 {
      if machine.is_valve_on[ring] { on_seconds[ring] += 1 }
    }
  }

  expect on_seconds == [200, 50, 0]
  expect machine.arm.tower(tower_count).position_mm == 200 * motor_mm_per_second / 4
}

// The ground has to have room for the map's water, since runoff would show as a shortfall.
fn Machine.expect_a_turn_within_one_percent(edit self, direction: Direction) {
  before = @ledger
  @run_until_parked(direction, 360)
  for sector in 0..sector_count {
    for ring in 0..ring_count {
      patch = Patch { sector, ring }
      wanted_ml = @map.wanted(patch).mm() * ml_per_mm(ring)
      given_ml = @ledger.applied_ml(patch) - before.applied_ml(patch)
      expect (given_ml - wanted_ml).abs() * 100 <= wanted_ml
    }
  }
}

test "one turn gives each patch of a patchwork its own depth, to within 1%" {
  var machine = Machine()
  machine.load_map(patchwork(each(1, 2), 20))
  machine.expect_a_turn_within_one_percent(each(Direction.all))
}

test "the first turn is within 1% beside north, where the inner towers start late" {
  var machine = machine_with(each("0-71/0-27=1", "0/0-27=10", "71/0-27=1 0/0-27=x"))
  machine.expect_a_turn_within_one_percent(each(Direction.all))
}

test "a turn is within 1% wherever an earlier run parked" {
  var machine = Machine()
  machine.run_until_parked(each(Direction.all), each(5, 7))
  machine.load_map(patchwork(3, 7))
  machine.expect_a_turn_within_one_percent(each(Direction.all))
}

test "a turn is within 1% when it parks just past an edge, with the inner towers short of it" {
  var machine = dry_machine_after([(:forward, 5), (:backward, 1)])
  machine.load_map(map_from("0-71/27=10"))
  machine.run_until_parked(:backward, 5)
  machine.load_map(map_from("0-71/0-27=10"))
  machine.expect_a_turn_within_one_percent(:forward)
}

test "a turn is within 1% however the arm was moved before" (
  moves: Moves,
  seed: u64,
  deepest: Shallow,
  direction: Direction,
) {
  set_time_limit(120s)
  var machine = dry_machine_after(moves)
  machine.load_map(patchwork(seed, deepest))
  machine.expect_a_turn_within_one_percent(direction)
}

test "a run parks only once every ring of its last sector has had the same depth" {
  // These park at each point of a stride, on either side of an edge.
  var machine = dry_machine_after([(:forward, each(0..8)), (:backward, each(0..8))])
  direction = each(Direction.all)
  first = machine.arm.tower_sector(tower_count)
  last = (first + direction.sign).floor_mod(sector_count)
  machine.load_map(map_from("0-71/0-27={each(3, 7)} {first}/0-27={each("x", "7")}"))
  machine.run_until_parked(direction, 5)
  expect machine.mode == :stopped and machine.arm.tower_sector(tower_count) == last

  outermost_ml = machine.ledger.applied_ml(Patch { sector: last, ring: 27 })
  for ring in 0..ring_count {
    given_ml = machine.ledger.applied_ml(Patch { sector: last, ring })
    expect given_ml * ml_per_mm(27) == outermost_ml * ml_per_mm(ring)
  }
}

test "a run goes on until a slow tower reaches its last sector, but not for a bogged one" {
  // The run ends 100 mm into sector 1, and that stride calls for 7 s of each sprinkler.
  (grip, seconds) = each((0, 0), (1, 7))
  var machine = dry_machine_after([(:forward, 2)])
  machine.load_map(map_from("1/0=7"))
  machine.start(:forward, 5)
  machine.run_for(690)
  machine.set_mud_hole(1, 0, grip)
  machine.run_for(100)
  expect machine.mode == :stopped and machine.ledger.meter_ml == seconds * 64
}

// The ground holds this much without runoff.
type Absorbed = Int where 1 <= it <= 30

test "a pass from edge to edge gives each patch exactly its depth, whatever its neighbors want" (
  seed: u64,
  deepest: Absorbed,
  direction: Direction,
) {
  var machine = Machine()
  machine.load_map(patchwork(seed, deepest))
  machine.run_until_parked(direction, 15)
  for sector in 0..sector_count {
    is_passed = if direction == :forward { sector < 3 } else { sector >= 69 }
    for ring in 0..ring_count {
      patch = Patch { sector, ring }
      depth = if is_passed { machine.map.wanted(patch).mm() } else { 0 }
      expect machine.ledger.applied_ml(patch) == depth * ml_per_mm(ring)
    }
  }
}

test "every sprinkler gives every depth, up to the deepest" {
  // One degree is a fifth of a sector, so even 100 mm doesn't soak the ground.
  depth = each(0..101)
  var machine = machine_with("0/0-27={depth}")
  machine.run_until_parked(:forward, 1)
  for ring in 0..ring_count {
    expect machine.ledger.applied_ml(Patch { sector: 0, ring }) * 5 == depth * ml_per_mm(ring)
  }

  expect machine.seconds == 28 * max(depth, 5)
}

test "a pass gives the deepest patch all of its water, though it turns the track to mud" {
  ring = each(0, 3, 27)
  var machine = machine_with("1/{ring}=100 70/{ring}=100")
  machine.run_until_parked(each(Direction.all), 11)
  expect machine.mode == :stopped and machine.ledger.meter_ml == 100 * ml_per_mm(ring)
}

test "a sprinkler that trails is shut until its next patch, and then makes up what it missed" {
  var machine = machine_with_a_trailing_span()
  expect machine.mode == :running and machine.arm.patch_under(0).sector == 0
  expect not machine.is_valve_on[0] and machine.pulse_seconds(0) == 0

  machine.set_mud_hole(1, 0, 100)
  machine.run_for(2000)
  expect machine.ledger.applied_ml(Patch { sector: 0, ring: 0 }) == 5 * 8960
  expect machine.ledger.applied_ml(Patch { sector: 1, ring: 0 }) == 10 * 8960
}

test "a new map cancels what a patch has missed only if it changes that patch" {
  // Four of the sector's 140 strides went by.
  (block, seconds) = each(("1/0=10", 140 * 10), ("1/0=2", 136 * 2), ("1/0=0", 0), ("1/0=x", 0))
  var machine = machine_with_a_trailing_span()
  machine.load_map(map_from("0/0=7 {block}"))
  machine.set_mud_hole(1, 0, 100)
  machine.run_for(2000)
  expect machine.ledger.applied_ml(Patch { sector: 1, ring: 0 }) == seconds * 64
}

test "a sprinkler is shut in the seconds when it enters and leaves an excluded patch" {
  var machine = machine_with("0-71/0-27=5 0/0-27=x 2/0-27=x 69/0-27=x 71/0-27=x")

  // From north, every sprinkler lands right on each edge. From a little way off, they step over it.
  for _ in 0..each(0, 20) { _ = machine.arm.drive(:forward, 1, machine.ground) }
  machine.start(each(Direction.all), 20)
  while machine.mode == :running {
    before = machine.arm
    machine.tick()
    for ring, is_on in machine.is_valve_on {
      if is_on {
        expect machine.map.wanted(before.patch_under(ring)) != :excluded
        expect machine.map.wanted(machine.arm.patch_under(ring)) != :excluded
      }
    }
  }

  expect machine.ledger.meter_ml > 0
}

test "stopping and starting every second gives no extra water" {
  var steady = machine_with("0/0=20 0/1=1"), jerky = machine_with("0/0=20 0/1=1")
  steady.start(:forward, none)
  steady.run_for(200)
  for _ in 0..200 {
    jerky.start(:forward, none)
    jerky.run_for(1)
    jerky.stop()
  }

  expect jerky.ledger.patches_ml == steady.ledger.patches_ml
}

test "a stop just past a sector's edge loses none of what the trailing sprinklers have missed" {
  var machine = machine_with("0/0-27=x 71/0-27=5")
  machine.start(:backward, none)
  machine.run_for(each(0..30))
  machine.stop()
  machine.run_until_parked(:backward, 6)
  for ring in 0..ring_count {
    expect machine.ledger.applied_ml(Patch { sector: 71, ring }) == 5 * ml_per_mm(ring)
  }
}

test "a patch gets all of its depth on the way into an excluded neighbor" {
  var machine = machine_with("0/27=100 1/27=x")
  machine.run_until_parked(:forward, 6)
  expect machine.ledger.meter_ml == 100 * ml_per_mm(27)
}

test "a pulse that a new exclusion cuts short is made up on the way back" {
  patch = Patch { sector: 0, ring: 27 }
  var machine = machine_with("0/27=10")
  machine.start(:forward, 5)
  machine.run_for(1395)
  machine.load_map(map_from("0/27=10 1/27=x"))
  while machine.mode == :running { machine.tick() }
  expect machine.ledger.applied_ml(patch) == (1400 - 5) * 3520
  expect not machine.is_valve_on[27] and machine.seconds == 1400

  machine.run_until_parked(:backward, 5)
  expect machine.ledger.applied_ml(patch) == 2 * 1400 * 3520
}

test "turning back at an edge, before the pulse has ended, waters nothing beyond the edge" {
  var machine = machine_with("0/0-27=10 1/0-27=100")
  machine.start(:forward, none)
  machine.run_for(1398)
  expect machine.arm.tower_bearing(tower_count) == 5000

  machine.run_until_parked(:backward, 5)
  expect machine.ledger.applied_ml(Patch { sector: 1, ring: 27 }) == 0
  expect machine.ledger.applied_ml(Patch { sector: 0, ring: 27 }) == 20 * ml_per_mm(27)
  expect machine.seconds == 2800
}

test "runs that park partway through a stride give no extra water" {
  // Each pair of runs goes 7,050 mm, so five of them come to 141 strides.
  var machine = machine_with("0-1/27=10")
  for _ in 0..5 {
    machine.start(:forward, none)
    machine.run_for(1)
    machine.run_until_parked(:forward, 1)
  }

  expect machine.arm.tower(tower_count).position_mm == 141 * 250
  expect machine.ledger.meter_ml * 140 == 141 * 10 * ml_per_mm(27)
}

test "uploading the same map during a run changes neither the water nor the pace" {
  blocks = "0-71/0=20 0-71/1=1 0-71/27=7"
  var steady = machine_with(blocks), reloaded = machine_with(blocks)
  steady.start(:forward, none)
  steady.run_for(210)
  reloaded.start(:forward, none)
  interval = each(1, 7)
  for _ in 0..210 / interval {
    reloaded.load_map(steady.map)
    reloaded.run_for(interval)
  }

  expect reloaded.ledger == steady.ledger and reloaded.arm == steady.arm
}

test "a new map takes effect at once, and shuts a sprinkler whose patch it excludes" {
  var machine = machine_with("0/0-1=20")
  machine.start(:forward, none)
  machine.run_for(3)
  machine.load_map(map_from("0/0-1=x,8"))
  expect machine.mode == :running and not machine.is_valve_on[0]

  machine.run_for(5)
  expect machine.ledger.patches_ml[..2] == [3 * 64, 8 * 192]
}

test "the wind takes its share before the water lands" {
  var machine = machine_with("0/12=10")
  machine.set_wind(20)
  machine.start(:forward, none)
  machine.run_for(100)
  expect machine.ledger.meter_ml == 160_000 and machine.ledger.wind_ml == 16_000
  expect machine.ledger.applied_ml(Patch { sector: 0, ring: 12 }) == 144_000
  expect machine.ledger.runoff_ml == 0
}

test "a light wind takes its share of the smallest sprinkler's water too" {
  var machine = machine_with("0/0=20")
  machine.set_wind(3)
  machine.run_until_parked(:forward, 5)
  expect machine.ledger.meter_ml == 179_200 and machine.ledger.wind_ml == 2688
}

type Gusts = List<(WindKmh, Brief)> where it.size <= 20

test "every patch is short by half a percent for each km/h, to the milliliter" (gusts: Gusts) {
  var machine = machine_with("0/0-27=10")
  machine.start(:forward, none)
  var kept_half_percents = 0
  for (kmh, seconds) in gusts {
    machine.set_wind(kmh)
    machine.run_for(seconds)
    kept_half_percents += (200 - kmh) * seconds
  }

  for ring in 0..ring_count {
    applied_ml = machine.ledger.applied_ml(Patch { sector: 0, ring })
    expect (applied_ml * 200 - kept_half_percents * one_second_ml(ring)).abs() < 200
  }
}

test "soaked ground sheds water until it has dried" {
  patch = Patch { sector: 0, ring: 0 }
  var machine = machine_with("0/0=100")
  machine.start(:forward, none)

  // 7,000 s of this nozzle is 50 mm. The ground holds 30, and has dried by seven eighths.
  machine.run_for(7000)
  machine.stop()
  expect machine.ledger.meter_ml == 50 * 8960
  expect machine.ledger.applied_ml(patch) == 30 * 8960 + 7 * 1120
  expect machine.ledger.runoff_ml == 20 * 8960 - 7 * 1120

  machine.run_for(24 * 3600)
  expect machine.ground.held_ml(patch) == 18 * 8960
  machine.run_for(48 * 3600)
  expect machine.ground.held_ml(patch) == 0
  expect machine.ledger.applied_ml(patch) == 30 * 8960 + 7 * 1120
}

test "the ground dries on each quarter of an hour" {
  patch = Patch { sector: 0, ring: 0 }
  var machine = machine_with("0/0=5")
  machine.start(:forward, 2)
  machine.run_for(899)
  expect machine.ground.held_ml(patch) == 2 * 8960
  machine.run_for(1)
  expect machine.ground.held_ml(patch) == 2 * 8960 - 1120
}

test "heavy watering turns a tower's own track to mud" {
  var machine = machine_with("0/11=40")
  machine.start(:forward, none)
  machine.run_for(2800)
  expect machine.arm.grip(3, machine.ground) == 100

  machine.run_for(2500)
  expect machine.arm.grip(3, machine.ground) == 40
  expect machine.arm.grip(2, machine.ground) == 100 and machine.arm.grip(4, machine.ground) == 100
}

test "an end tower that slips takes longer, but gives no more water" {
  var firm = machine_with("0-1/0-27=5"), muddy = machine_with("0-1/0-27=5")
  muddy.set_mud_hole(tower_count, 0, 50)
  firm.run_until_parked(:forward, 5)
  muddy.run_until_parked(:forward, 5)
  expect firm.seconds == 700 and muddy.seconds == 1400
  expect muddy.ledger.meter_ml == firm.ledger.meter_ml
}

test "an end tower with the least grip creeps through its strides, and gives no more water" {
  var machine = machine_with("0/0-27=5")
  machine.set_mud_hole(tower_count, 0, 1)
  machine.run_until_parked(:forward, 1)
  expect machine.mode == :stopped and machine.seconds == 7000
  expect machine.arm.tower(tower_count).position_mm == 7000
  expect machine.ledger.applied_ml(Patch { sector: 0, ring: 27 }) == ml_per_mm(27)
}

test "a stride counts for the sector that it enters, by as little as a millimeter" {
  (direction, position_mm, sector) = each(
    (Direction.forward, 34_750, 0),
    (:forward, 34_751, 1),
    (:backward, 250, 0),
    (:backward, 249, 71),
  )
  var machine = Machine()
  for _ in 0..position_mm { _ = machine.arm.drive(:forward, 1, machine.ground) }
  machine.start(direction, none)
  expect machine.stride_sector() == sector
}

test "a bogged tower falls out of line, which stops both the motion and the water" {
  tower = each(1..tower_count)
  var machine = machine_with("0-71/0-27=5")
  machine.set_mud_hole(tower, 1, 0)
  machine.set_mud_hole(tower, 70, 0)
  machine.run_until_parked(each(Direction.all), 20)
  expect machine.mode == :faulted(:out_of_line(tower))
  expect 500 < machine.arm.offset_mm(tower).abs() <= 550
  expect not machine.is_valve_on.has(true)

  (arm_then, meter_then) = (machine.arm, machine.ledger.meter_ml)
  machine.run_for(600)
  expect machine.arm == arm_then and machine.ledger.meter_ml == meter_then

  machine.repair()
  machine.run_until_parked(machine.direction, 10)
  expect machine.mode == :stopped
}

test "a slipping tower keeps up with a slow machine, but not with a fast one" {
  var slow = machine_with("0/0=20"), fast = machine_with("0/0=5")
  slow.set_mud_hole(6, 0, 50)
  fast.set_mud_hole(6, 0, 50)
  slow.run_until_parked(:forward, 4)
  fast.run_until_parked(:forward, 4)
  expect slow.mode == :stopped and fast.mode == :faulted(:out_of_line(6))
}

test "a stuck end tower stops the machine, until a repair fills its hole" {
  var machine = machine_with("0-71/0-27=5")
  machine.set_mud_hole(tower_count, 1, 0)
  machine.run_until_parked(:forward, 20)
  expect machine.mode == :faulted(:end_tower_stuck)
  expect machine.arm.tower_bearing(tower_count) == 5000

  machine.repair()
  machine.run_until_parked(:forward, 10)
  expect machine.mode == :stopped and machine.arm.tower_bearing(tower_count) == 15_000
}

test "a repair fills the hole under every tower, but fills no other and dries nothing" {
  var machine = machine_with("0/0-27=5")
  machine.run_until_parked(:forward, 2)
  for number in 1..=tower_count {
    machine.set_mud_hole(number, 0, 0)
    machine.set_mud_hole(number, 1, 30)
  }

  machine.run_until_parked(:forward, 1)
  before = machine
  machine.repair()
  expect machine.mode == :stopped
  expect machine.arm.tower(tower_count) == before.arm.tower(tower_count)
  for number in 1..=tower_count {
    expect machine.ground.grip(number, 0) == 100 and machine.ground.grip(number, 1) == 30
    expect machine.arm.offset_mm(number) == 0
  }

  for ring in 0..ring_count {
    patch = Patch { sector: 0, ring }
    expect machine.ground.held_ml(patch) == before.ground.held_ml(patch) > 0
  }
}
