// How bent the arm can be, and still straighten on any wet ground while the end tower is held.
// Only claims use this.

part of arm

// Unlike `lag_mm`, this can't overflow.
spec fn Arm.exact_lag_mm(self, number: InnerTowerNumber, direction: Direction) -> Int {
  line_mm = (@tower(number + 1).position_mm * number).floor_div(number + 1)
  (line_mm - @tower(number).position_mm) * direction.sign
}

spec fn Arm.lags_at_most(self, limit_mm: Int, direction: Direction) -> Bool {
  every number in 1..tower_count { @exact_lag_mm(number, direction) <= limit_mm }
}

// How far the towers beyond this one are behind their lines, in all. Its outer neighbor has no
// further than that to go.
spec fn Arm.outer_lag_mm(self, number: InnerTowerNumber, direction: Direction) -> Int {
  [2, 3, 4, 5, 6].sum(outer => {
    if outer > number { max(@exact_lag_mm(outer, direction), 0) } else { 0 }
  })
}

// The most that a tower loses in a second when its outer neighbor takes a full step. Its line runs
// from the pivot, so it moves by `number / (number + 1)` of that step, and rounding can add a
// millimeter. The tower makes up at least a step on the wettest ground.
spec fn loss_mm(number: InnerTowerNumber) -> Int {
  line_step_mm = stated.full_step_mm * number / (number + 1) + 1
  line_step_mm - stated.wettest_step_mm
}

// A tower stays in line, even if it loses all that it can while those beyond it catch up. That
// takes `outer_lag_mm / full_step_mm` steps, and both sides are multiplied by a step to avoid
// dividing. It may not start until it's `start_lag_mm` behind.
spec fn Arm.has_slack_at(self, number: InnerTowerNumber, direction: Direction) -> Bool {
  room_mm = stated.max_offset_mm - max(@exact_lag_mm(number, direction), stated.start_lag_mm)
  loss_mm(number) * @outer_lag_mm(number, direction) <= stated.full_step_mm * room_mm
}

spec fn Arm.has_slack_going(self, direction: Direction) -> Bool {
  opaque

  claim if result { @lags_at_most(stated.max_offset_mm, direction) }

  every number in 1..tower_count { @has_slack_at(number, direction) }
}

// The arm may turn back at any time.
pub spec fn Arm.has_slack(self) -> Bool {
  @has_slack_going(:forward) and @has_slack_going(:backward)
}

// README.md gives this 100 mm, as a simpler condition that's enough for slack.
pub proof fn a_nearly_straight_arm_has_slack(arm: Arm) {
  require every number in 1..tower_count { -100 <= arm.exact_lag_mm(number, :forward) <= 100 }
  claim arm.has_slack()
}

spec fn Arm.gone_mm(self, before: Arm, number: TowerNumber, direction: Direction) -> Int {
  (@tower(number).position_mm - before.tower(number).position_mm) * direction.sign
}

// What a second does to a tower that isn't in a mud hole. It doesn't pass its line, and it makes at
// least the wettest ground's step unless it ends up near it.
spec fn Arm.has_followed(
  self,
  before: Arm,
  number: InnerTowerNumber,
  direction: Direction,
) -> Bool {
  (gone_mm, lag_mm) = (@gone_mm(before, number, direction), @exact_lag_mm(number, direction))
  0 <= gone_mm <= stated.full_step_mm
    and (gone_mm == 0 or lag_mm >= 0)
    and (gone_mm >= stated.wettest_step_mm or lag_mm < stated.start_lag_mm)
}

// What that second does to its lag, both ways.
spec fn Arm.has_lost_little(
  self,
  before: Arm,
  number: InnerTowerNumber,
  direction: Direction,
) -> Bool {
  (was_mm, lag_mm) = (before.exact_lag_mm(number, direction), @exact_lag_mm(number, direction))
  (gone_mm, pull_mm) =
    (@gone_mm(before, number, direction), @gone_mm(before, number + 1, direction))
  back = direction.reversed()
  max(lag_mm, 0) <= max(was_mm, 0) + pull_mm - gone_mm
    and stated.full_step_mm * max(lag_mm, stated.start_lag_mm)
      <= stated.full_step_mm * max(was_mm, stated.start_lag_mm) + loss_mm(number) * pull_mm
    and @exact_lag_mm(number, back) <= max(before.exact_lag_mm(number, back), 0)
}

proof fn a_follower_loses_little(
  before: Arm,
  after: Arm,
  number: InnerTowerNumber,
  direction: Direction,
) {
  require after.has_followed(before, number, direction)
  require 0 <= after.gone_mm(before, number + 1, direction) <= stated.full_step_mm
  claim after.has_lost_little(before, number, direction)
}

proof fn losing_little_keeps_slack(
  before: Arm,
  after: Arm,
  number: InnerTowerNumber,
  direction: Direction,
) {
  require before.has_slack_at(number, direction)
  require [1, 2, 3, 4, 5, 6].all(each => after.has_lost_little(before, each, direction))
  require after.has_kept_together(before, direction)
  claim after.has_slack_at(number, direction)

  (was_mm, outer_mm) =
    (before.outer_lag_mm(number, direction), after.outer_lag_mm(number, direction))
  pull_mm = after.gone_mm(before, number + 1, direction)
  end_mm = after.gone_mm(before, stated.end_tower, direction)

  // The towers beyond it have as much less to make up as its neighbor has gained on the end tower.
  prove outer_mm + pull_mm <= was_mm + end_mm by { cases number }
  prove loss_mm(number) * (outer_mm + pull_mm) <= loss_mm(number) * (was_mm + end_mm) by {
    cases number
  }

  prove after.has_lost_little(before, number, direction)

  // If the end tower moved, it wasn't held. So this tower had all the room from a hold to a fault.
  if end_mm > 0 {
    room_mm = stated.max_offset_mm - stated.hold_lag_mm
    prove loss_mm(number) * (was_mm + end_mm) <= stated.full_step_mm * room_mm by { cases number }
    prove before.exact_lag_mm(number, direction) <= stated.hold_lag_mm
  }
}

// The end tower took at most a full step, and none if it had to be held. The rest followed.
pub spec fn Arm.has_kept_together(self, before: Arm, direction: Direction) -> Bool {
  limit_mm = if before.lags_at_most(stated.hold_lag_mm, direction) {
    stated.full_step_mm
  } else {
    0
  }

  0 <= @gone_mm(before, stated.end_tower, direction) <= limit_mm
    and every number in 1..tower_count { @has_followed(before, number, direction) }
}

pub proof fn keeping_together_keeps_slack(before: Arm, after: Arm, direction: Direction) {
  claim if before.has_slack() and after.has_kept_together(before, direction) { after.has_slack() }

  if before.has_slack() and after.has_kept_together(before, direction) {
    prove every number in 1..tower_count { after.has_lost_little(before, number, direction) } by {
      a_follower_loses_little(before, after, number, direction)
    }

    prove after.has_slack_going(direction.reversed())
    prove every number in 1..tower_count { after.has_slack_at(number, direction) } by {
      losing_little_keeps_slack(before, after, number, direction)
    }
  }
}
