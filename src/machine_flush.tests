import ./field { sector_count }
import ./helpers {
  Brief, Moves, Shallow, Witness, dry_machine_after, machine_with, machine_with_a_trailing_span,
  map_from, one_second_ml, order_for, patchwork,
}

// What all 28 sprinklers give in a second.
const full_flow_ml = 50_176

test "a flush runs every sprinkler for just its seconds, whatever the map wants" {
  seconds = each(1, 2, 140, 3600)
  var machine = machine_with(each("5/0=0", "0/0-2=100,1,0"))
  machine.begin_flush(seconds)
  for _ in 1..seconds {
    machine.tick()
    expect machine.mode is :flushing(_) and not machine.is_valve_on.has(false)
  }

  machine.tick()
  expect machine.mode == :stopped and not machine.is_valve_on.has(true)
  expect machine.ledger.meter_ml == seconds * full_flow_ml

  machine.run_for(100)
  expect machine.ledger.meter_ml == seconds * full_flow_ml and machine.arm == Arm()
}

test "each sprinkler of a bent arm flushes the patch that it's over" {
  var machine = machine_with_a_trailing_span()
  machine.stop()
  expect machine.arm.patch_under(0).sector == 0 and machine.arm.patch_under(27).sector == 1

  before = machine
  machine.begin_flush(140)
  machine.run_for(200)
  expect machine.arm == before.arm
  for sector in 0..sector_count {
    for ring in 0..ring_count {
      patch = Patch { sector, ring }
      expect machine.ledger.applied_ml(patch) - before.ledger.applied_ml(patch)
        == if machine.arm.patch_under(ring) == patch { ml_per_mm(ring) } else { 0 }
    }
  }
}

test "a flush leaves shut a sprinkler that's over an excluded patch" {
  var machine = machine_with("0/1=x 1/0-27=x 71/0-27=x")
  machine.begin_flush(10)
  machine.run_for(5)
  for ring, is_on in machine.is_valve_on { expect is_on == (ring != 1) }

  machine.run_for(5)
  expect machine.ledger.patches_ml[..3] == [10 * 64, 0, 10 * 320]
  expect machine.ledger.meter_ml == 10 * (full_flow_ml - 192)
}

test "a flush with every sprinkler over an excluded patch gives nothing, and ends on time" {
  var machine = machine_with("0/0-27=x")
  machine.begin_flush(10)
  machine.run_for(9)
  expect machine.mode is :flushing(_)
  machine.run_for(1)
  expect machine.mode == :stopped and machine.ledger.meter_ml == 0
}

test "a new map shuts just the sprinklers that it excludes, and the flush goes on" {
  var machine = machine_with("0/0=x")
  machine.begin_flush(10)
  machine.run_for(3)
  machine.load_map(map_from("0/1=x"))
  expect machine.is_valve_on[..3] == [false, false, true]

  machine.run_for(100)
  expect machine.ledger.patches_ml[..3] == [7 * 64, 3 * 192, 10 * 320]
}

test "a flush goes on through wind, mud and refused commands" {
  var machine = Machine()
  machine.begin_flush(10)
  machine.run_for(4)
  machine.set_wind(100)
  machine.set_mud_hole(tower_count, 0, 0)
  expect machine.begin_job(order_for(0, 0, 5)) fails :nothing_to_water
  expect machine.resume_job() fails :no_job
  expect machine.cancel_job() fails :no_job
  expect machine.repair() fails :no_fault
  expect not machine.is_valve_on.has(false)

  machine.run_for(100)
  expect machine.mode == :stopped and machine.ledger.meter_ml == 10 * full_flow_ml
  expect machine.ledger.wind_ml == 3 * full_flow_ml
}

test "a second flush replaces the time that's left" {
  seconds = each(1, 50)
  var machine = Machine()
  machine.begin_flush(10)
  machine.run_for(4)
  machine.begin_flush(seconds)
  expect not machine.is_valve_on.has(false)

  machine.run_for(100)
  expect machine.ledger.meter_ml == (4 + seconds) * full_flow_ml
}

test "a stop, a start or a job ends a flush at once" {
  var machine = machine_with("9/0=5")
  machine.begin_flush(100)
  machine.run_for(4)
  match each(0..3) {
    0 => machine.stop()
    1 => machine.start(:forward, 1)
    else => machine.begin_job(order_for(9, 9, 5))
  }

  expect machine.mode is not :flushing(_) and not machine.is_valve_on.has(true)
  machine.run_for(200)
  expect machine.ledger.meter_ml == 4 * full_flow_ml
}

test "a flush stops a plain run, which doesn't carry on afterward" {
  var machine = machine_with("0/0-27=5")
  machine.start(:forward, none)
  machine.run_for(12)
  var stopped = copy machine
  stopped.stop()
  machine.begin_flush(10)
  expect machine.arm == stopped.arm and not machine.is_valve_on.has(true)

  machine.run_for(100)
  expect machine.mode == :stopped and machine.arm == stopped.arm
}

test "a job after a flush waits for room in the ground, so none of its water runs off" {
  var machine = machine_with("0/0-27=10")
  machine.begin_flush(3600)
  machine.run_for(3599)
  machine.begin_job(order_for(0, 0, 10))
  expect machine.wait() == :ground

  machine.run_for(86_400)
  expect machine.job?.stage is some(:done(_)) and machine.ledger.runoff_ml == 0
  expect machine.ledger.meter_ml == (3599 + 1400) * full_flow_ml
}

// Runs for seven degrees, through any faults.
fn witness_a_run(take machine: Machine, direction: Direction) -> Witness {
  meter_then = machine.ledger.meter_ml
  var witness = Witness { machine }
  witness.machine.start(direction, 7)
  while witness.machine.mode == :running {
    witness.run_for(1)
    if witness.machine.mode is :faulted(_) {
      witness.machine.repair()
      witness.machine.mode = :running
    }
  }

  expect witness.piped_ml.sum() == witness.machine.ledger.meter_ml - meter_then
  witness
}

// Runs one machine after a flush and the other after a stop, and compares each patch's water.
fn expect_same_water(take flushed: Machine, seconds: FlushSeconds, direction: Direction) {
  is_same_run = direction == flushed.direction
  var stopped = copy flushed
  stopped.stop()
  flushed.begin_flush(seconds)
  flushed.run_for(seconds)
  (after_flush, after_stop) = (witness_a_run(flushed, direction), witness_a_run(stopped, direction))
  if is_same_run { expect after_flush.piped_ml == after_stop.piped_ml }

  // An arm that turns back leaves owed water behind, and on wet ground has longer to pay some
  // first.
  for sector in 0..sector_count {
    for ring in 0..ring_count {
      patch = Patch { sector, ring }
      more_owed = after_stop.machine.backlog.owed_seconds(patch)
        - after_flush.machine.backlog.owed_seconds(patch)
      expect after_flush.piped_ml[patch.index()] - after_stop.piped_ml[patch.index()]
        == more_owed * one_second_ml(ring)
    }
  }
}

test "a run that a flush cuts short gives, when it's started again, what it would after a stop" (
  moves: Moves,
  seed: u64,
  deepest: Shallow,
  directions: (Direction, Direction),
  cut: Brief,
  seconds: FlushSeconds,
) {
  set_time_limit(120s)
  var machine = dry_machine_after(moves)
  machine.load_map(patchwork(seed, deepest))
  machine.start(directions.0, none)

  // It's cut short near one edge or the next. The longest flush makes the towers slip.
  lead_mm = each(0, 34_500)
  while machine.arm.tower(tower_count).position_mm.abs() < lead_mm { machine.tick() }
  machine.run_for(cut)
  expect_same_water(machine, each(seconds, 3600), directions.1)
}

test "a run that turns back at an edge after a soaking flush loses none of what's owed" {
  var machine = Machine()
  machine.load_map(patchwork(0, 3))
  machine.start(:backward, none)
  machine.run_for(1)
  expect_same_water(machine, 3600, :forward)
}

test "a flush that's wet enough to fault the next run doesn't change that run's water" {
  var machine = machine_with("0-1/0-27=5 0/27=x")
  machine.start(:forward, none)
  machine.run_for(52)
  var flushed = copy machine
  flushed.begin_flush(3600)
  flushed.run_for(3600)
  flushed.run_until_parked(:forward, 7)
  expect flushed.mode == :faulted(:out_of_line(6))
  expect_same_water(machine, 3600, :forward)
}
