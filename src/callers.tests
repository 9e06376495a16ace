import ./helpers { request_from }

fn caller_at(port: u16) -> Endpoint { Endpoint { address: :v4(1), port } }

test "a full table turns away new callers only, until the quietest is forgotten" {
  start = Clock.monotonic()
  (first, second) = (request_from("1 stop"), request_from("2 stop"))
  var callers = Callers(2)
  callers.remember(caller_at(1), first, "ok 1\n", start)
  callers.remember(caller_at(2), first, "ok 1\n", start + 1s)
  expect callers.judge(caller_at(3), first) == :no_room
  expect callers.judge(caller_at(1), second) == :fresh

  callers.remember(caller_at(1), second, "ok 2\n", start + 60s)
  callers.forget_silent(start + 120s)
  expect callers.judge(caller_at(3), first) == :no_room

  callers.forget_silent(start + 121s)
  expect callers.judge(caller_at(3), first) == :fresh
  expect callers.judge(caller_at(1), first) == :stale
}

test "there's room for 100,000 callers" {
  set_time_limit(120s)
  (now, first) = (Clock.monotonic(), request_from("1 stop"))
  var callers = Callers()
  for count in 0..100_000 {
    caller = Endpoint { address: :v4(u32(count)), port: 9 }
    if count == 99_999 { expect callers.judge(caller, first) == :fresh }
    callers.remember(caller, first, "ok 1\n", now)
  }

  expect callers.judge(caller_at(1), first) == :no_room
}
