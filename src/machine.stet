// The whole irrigator, which advances one simulated second at a time.

pub type Machine { pub readonly seconds: Int = 0 }

pub fn Machine.new() -> Machine { Machine {} }

fn Machine.tick(edit self) { @seconds += 1 }

pub fn Machine.run_for(edit self, seconds: Int) {
  for _ in 0..seconds { @tick() }
}
