// The water that each patch is still owed, in seconds of its sprinkler.

import ./field { Patch, patch_count, ring_count }
import ./prescription { Prescription }

pub type Backlog { seconds: List<Int> = List.filled(patch_count, 0) }
  where seconds.size == patch_count
  claim every owed in @seconds { owed >= 0 }

pub fn Backlog.new() -> Backlog { Backlog {} }

pub fn Backlog.owed_seconds(self, patch: Patch) -> Int { @seconds[patch.index()] }

pub fn Backlog.add_second(edit self, patch: Patch) {
  claim every other: Patch {
    @owed_seconds(other) == (old self).owed_seconds(other) + if other == patch { 1 } else { 0 }
  }

  @seconds[patch.index()] += 1
}

pub fn Backlog.pay_second(edit self, patch: Patch) {
  proved require @owed_seconds(patch) > 0
  claim every other: Patch {
    @owed_seconds(other) == (old self).owed_seconds(other) - if other == patch { 1 } else { 0 }
  }

  @seconds[patch.index()] -= 1
}

// What a patch is owed was for its old depth, so a change to that patch cancels it.
pub fn Backlog.cancel_changed(edit self, before: Prescription, after: Prescription) {
  claim every patch: Patch {
    spec is_kept = before.wanted(patch) == after.wanted(patch)
    @owed_seconds(patch) == if is_kept { (old self).owed_seconds(patch) } else { 0 }
  }

  for index in 0..patch_count {
    changed = Patch { sector: index / ring_count, ring: index % ring_count }
    if before.wanted(changed) != after.wanted(changed) { @seconds[index] = 0 }
  }
}
