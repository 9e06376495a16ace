test "an inner tower waits until it has fallen behind, and then catches up" {
  var arm = Arm()
  _ = arm.drive(:forward, 50)
  expect arm.tower(6) == Tower { position_mm: 0, is_driving: false }
  expect arm.offset_mm(6) == -42

  _ = arm.drive(:forward, 50)
  expect arm.tower(6) == Tower { position_mm: 50, is_driving: true }

  _ = arm.drive(:forward, 0)
  expect arm.tower(6) == Tower { position_mm: 85, is_driving: true }

  _ = arm.drive(:forward, 0)
  expect arm.tower(6) == Tower { position_mm: 85, is_driving: false }
}

test "on firm ground the towers keep in line, however the end tower moves" (
  moves: List<(Direction, u8)>,
) {
  var arm = Arm()
  for (direction, seconds) in moves {
    for _ in 0..seconds {
      _ = arm.drive(direction, 50)
      for number in 1..=tower_count { expect arm.offset_mm(number).abs() < start_lag_mm }
    }
  }
}
