// The water that each patch is still owed, in seconds of its sprinkler.

import ./field { Patch, patch_count }

pub type Backlog { seconds: List<Int> = List.filled(patch_count, 0) }
  where seconds.size == patch_count

pub fn Backlog.new() -> Backlog { Backlog {} }

pub fn Backlog.owed_seconds(self, patch: Patch) -> Int { @seconds[patch.index()] }

pub fn Backlog.add_second(edit self, patch: Patch) { @seconds[patch.index()] += 1 }

pub fn Backlog.pay_second(edit self, patch: Patch) { @seconds[patch.index()] -= 1 }

pub fn Backlog.cancel(edit self, patch: Patch) { @seconds[patch.index()] = 0 }
