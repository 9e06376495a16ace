test "an inner tower stands until it has fallen behind, and then catches up" {
  var arm = Arm()
  _ = arm.drive(:forward, 50, Ground())
  expect arm.tower(6) == Tower { position_mm: 0, is_driving: false }
  expect arm.offset_mm(6) == -42

  _ = arm.drive(:forward, 50, Ground())
  expect arm.tower(6) == Tower { position_mm: 50, is_driving: true }

  _ = arm.drive(:forward, 0, Ground())
  expect arm.tower(6) == Tower { position_mm: 85, is_driving: true }

  _ = arm.drive(:forward, 0, Ground())
  expect arm.tower(6) == Tower { position_mm: 85, is_driving: false }
}

test "an inner tower starts at 50 mm behind, and stops only once it's on its line" {
  var arm = Arm()
  for _ in 0..58 { _ = arm.drive(:forward, 1, Ground()) }
  expect arm.offset_mm(6) == -49 and not arm.tower(6).is_driving

  _ = arm.drive(:forward, 1, Ground())
  expect arm.tower(6) == Tower { position_mm: 50, is_driving: true }

  _ = arm.drive(:forward, 1, Ground())
  expect arm.tower(6) == Tower { position_mm: 51, is_driving: true } and arm.tower(7).is_driving

  _ = arm.drive(:forward, 0, Ground())
  expect not arm.tower(6).is_driving and not arm.tower(7).is_driving
}

test "on firm ground the towers keep in line, however the end tower moves" (
  moves: List<(Direction, u8)>,
) {
  var arm = Arm()
  firm = Ground()
  for (direction, seconds) in moves {
    for _ in 0..seconds {
      _ = arm.drive(direction, 50, firm)
      for number in 1..=tower_count { expect arm.offset_mm(number).abs() < start_lag_mm }
    }
  }
}

test "sprinklers follow a bent arm" {
  var arm = Arm()
  for number in 1..=tower_count { arm.towers[number - 1].position_mm = 5010 * number }
  for ring in 0..field.ring_count { expect arm.sprinkler_bearing(ring) == 5010 }

  // Tower 2 is 200 mm behind. The sprinklers beside it are 175 mm behind, on tracks that have
  // 1.875 and 2.125 m to the degree.
  arm.towers[1].position_mm -= 200
  expect arm.sprinkler_bearing(7) == 5010 - 94 and arm.sprinkler_bearing(8) == 5010 - 83
  expect arm.patch_under(7).sector == 0
  expect arm.patch_under(3).sector == 1 and arm.patch_under(12).sector == 1
}
