// The terms in which claims count water, whether it's a plain run's, a job's or a flush's. None of
// this is built into the program.

part of machine

spec fn flow_ml(is_on: [Bool]) -> Int {
  range_list(0, is_on.size).sum(ring => if is_on[ring] { stated.nozzle_ml(ring) } else { 0 })
}

// What has left the pipe for each patch since the latest job began, before wind and runoff.
spec data Piped { ml: List<Int> = List.filled(field.patch_count, 0) }
  where ml.size == field.patch_count

spec fn Piped.plus(self, patch: Patch, more_ml: Int) -> Piped {
  Piped { ml: @ml.with_item_at(patch.index(), @ml[patch.index()] + more_ml) }
}

spec fn Machine.piped_ml(self, patch: Patch) -> Int { @piped.ml[patch.index()] }

// The parts of the machine that sprinkling changes.
spec data Books { piped: Piped, backlog: Backlog, ground: Ground, runoff_ml: Int }

spec fn Machine.books(self) -> Books {
  Books { piped: @piped, backlog: @backlog, ground: @ground, runoff_ml: @ledger.runoff_ml }
}

spec fn Books.owed_ml(self, patch: Patch) -> Int {
  @backlog.owed_seconds(patch) * stated.nozzle_ml(patch.ring)
}

// What a patch will have had, and the room that it will have left, once it's owed nothing.
spec fn Books.promised_ml(self, patch: Patch) -> Int { @piped.ml[patch.index()] + @owed_ml(patch) }
spec fn Books.spare_ml(self, patch: Patch) -> Int { @ground.room_ml(patch) - @owed_ml(patch) }

spec fn Machine.owes_nothing_in(self, sector: Sector) -> Bool {
  every ring in 0..ring_count { @backlog.owed_seconds(Patch { sector, ring }) == 0 }
}

// Only water that was owed has been given, and none ran off if there was room for all of that.
spec fn has_only_paid(after: Books, before: Books) -> Bool {
  opaque
  (after.runoff_ml == before.runoff_ml or any patch: Patch { before.spare_ml(patch) < 0 })
    and every patch: Patch {
      after.promised_ml(patch) == before.promised_ml(patch)
        and after.spare_ml(patch) >= before.spare_ml(patch)
        and after.backlog.owed_seconds(patch) <= before.backlog.owed_seconds(patch)
    }
}

proof fn payments_chain(first: Books, second: Books, third: Books) {
  require has_only_paid(second, first), identical(third, second) or has_only_paid(third, second)
  claim has_only_paid(third, first)
}
