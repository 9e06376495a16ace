// How bent the arm can be, and still straighten on any wet ground while the end tower waits. Only
// claims use this.

part of arm

// Unlike `lag_mm`, this can't overflow.
spec fn Arm.exact_lag_mm(self, number: InnerTowerNumber, direction: Direction) -> Int {
  line_mm = (@tower(number + 1).position_mm * number).floor_div(number + 1)
  (line_mm - @tower(number).position_mm) * direction.sign
}

// How far the towers beyond this one are behind their lines, in all. Its outer neighbor has no
// further than that to go.
spec fn Arm.outer_lag_mm(self, number: InnerTowerNumber, direction: Direction) -> Int {
  [2, 3, 4, 5, 6].sum(outer => {
    if outer > number { max(@exact_lag_mm(outer, direction), 0) } else { 0 }
  })
}

// A bound on what a tower loses while its neighbor goes 50 mm. On the wettest ground it still makes
// 20 mm a second.
spec fn loss_mm(number: InnerTowerNumber) -> Int { 50 * number / (number + 1) + 1 - 20 }

// Each tower stays within 500 mm, even if it loses all that it can while those beyond it catch up.
// It may not start until it's 50 mm behind.
spec fn Arm.has_slack_going(self, direction: Direction) -> Bool {
  opaque
  every number in 1..tower_count {
    loss_mm(number) * @outer_lag_mm(number, direction)
      <= 50 * (500 - max(@exact_lag_mm(number, direction), 50))
  }
}

// The arm may turn back at any time.
pub spec fn Arm.has_slack(self) -> Bool {
  @has_slack_going(:forward) and @has_slack_going(:backward)
}

pub proof fn a_nearly_straight_arm_has_slack(arm: Arm) {
  require every number in 1..tower_count { -100 <= arm.exact_lag_mm(number, :forward) <= 100 }
  claim arm.has_slack()
}
