// The water that each patch is still owed, in seconds of its sprinkler.

import ./field { Patch, patch_count }

pub type Backlog { seconds: List<Int> = List.filled(patch_count, 0) }
  where seconds.size == patch_count
  claim every owed in @seconds { owed >= 0 }

pub fn Backlog.new() -> Backlog { Backlog {} }

pub fn Backlog.owed_seconds(self, patch: Patch) -> Int { @seconds[patch.index()] }

pub fn Backlog.add_second(edit self, patch: Patch) {
  claim every other: Patch {
    @owed_seconds(other) == (old self).owed_seconds(other) + if other == patch { 1 } else { 0 }
  }

  @seconds[patch.index()] += 1
}

pub fn Backlog.pay_second(edit self, patch: Patch) {
  proved require @owed_seconds(patch) > 0
  claim every other: Patch {
    @owed_seconds(other) == (old self).owed_seconds(other) - if other == patch { 1 } else { 0 }
  }

  @seconds[patch.index()] -= 1
}

pub fn Backlog.cancel(edit self, patch: Patch) {
  claim every other: Patch {
    @owed_seconds(other) == if other == patch { 0 } else { (old self).owed_seconds(other) }
  }

  @seconds[patch.index()] = 0
}
