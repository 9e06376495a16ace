import ./helpers { map_from }

const unused = Reading { seconds: 0, meter_ml: 0, map_ml: 0, wind_ml: 0 }

fn plan_for(blocks: Str, arc: Arc, pass_mm: PassMm, first_pass: Direction = :forward) -> Job? {
  plan(Order { arc, pass_mm }, map_from(blocks), first_pass, unused)
}

// The job as it is at the start of each sector of each pass.
fn legs(take planned: Job?) -> List<Job> {
  var job = planned else panic("there's nothing to water")
  var all = List<Job>()
  while job.is_open() {
    if job.stage == :crossing { all.push(job) }
    job.finish_leg(unused)
  }

  all
}

test "only the arc's patches count toward a job's passes and liters" {
  job = plan_for("0-71/0-27=100 71/0-27=x 0/0-27=0 0/0-1=7,3", Arc { first: 71, last: 0 }, 3)
  expect job?.passes == 3 and job?.planned_ml == 7 * 8960 + 3 * 3 * 8960
}

test "there's no job if every patch of the arc is excluded or wants nothing" {
  expect plan_for("0-71/0-27=9 2/0-27=x 3/0-27=0", Arc { first: 2, last: 3 }, 30) is none
}

test "every depth is split as evenly as possible, with the larger shares first" {
  pass_mm = each(1..31)
  for deepest in 1..=100 {
    passes = legs(plan_for("0/0={deepest}", Arc { first: 0, last: 0 }, pass_mm))
    expect (passes.size - 1) * pass_mm < deepest <= passes.size * pass_mm
    for depth in 0..=deepest {
      shares = passes.map(job => job.share_mm(depth))
      expect shares.sum() == depth and shares.reversed().is_sorted()
      expect shares[0] <= min(pass_mm, shares[passes.size - 1] + 1)
    }
  }
}

test "passes go to and fro over an arc" {
  jobs = legs(plan_for("0/0=3", Arc { first: 71, last: 1 }, 1, :backward))
  expect jobs.map(job => job.sector()) == [1, 0, 71, 71, 0, 1, 1, 0, 71]
  expect jobs.map(job => job.pass * job.direction.sign) == [-1, -1, -1, 2, 2, 2, -3, -3, -3]
}

test "every pass over a whole circle goes forward" {
  jobs = legs(plan_for("0/0=3", Arc { first: 70, last: 69 }, 1))
  expect jobs.size == 3 * 72
  for at, job in jobs {
    expect job.sector() == (70 + at) % 72 and job.direction == :forward
  }
}
