// A flush, in which the arm stands still and the sprinklers run flat out. Its water is extra, so it
// leaves alone the cycle and what the patches are owed.

part of machine

pub type FlushSeconds = Int where 1 <= it <= 3600

pub fn Machine.begin_flush(edit self, seconds: FlushSeconds) fails Refusal {
  if @mode is :faulted(_) { fail :needs_repair }
  if @has_open_job() { fail :job_open }
  if @mode is :running { @stop() }
  @mode = :flushing(seconds)
}

// Not even a flush runs a sprinkler over an excluded patch.
pub fn Machine.is_flushing(self, ring: Ring) -> Bool {
  @mode is :flushing(_) and @map.wanted(@arm.patch_under(ring)) is not :excluded
}

fn Machine.flush_for_a_second(edit self) {
  proved require @mode is :flushing(_)

  for ring in 0..ring_count {
    @is_open[ring] = @is_flushing(ring)
    if @is_open[ring] { @pour(@arm.patch_under(ring)) }
  }

  if @mode is :flushing(left) and left > 1 { @mode = :flushing(left - 1) } else { @stop() }
}
