import ./helpers { request_from }

const remote = Endpoint { address: :v4(0x0a00_0002), port: 4000 }

fn Station.hear(edit self, text: Str, now: MonotonicTime) -> Text {
  @answer(remote, request_from(text), now)
}

test "a caller on another machine has to pad its polls, and 400 bytes is enough" {
  now = Clock.monotonic()
  var station = Station(0, now)
  for text in ["1 map 0-71/0-27=100", "2 start forward", "3 skip 7000"] {
    expect station.hear(text, now).starts_with("ok ")
  }

  poll = "{u64.max_value()} {each("status", "towers", "sprinklers", "sector 0")}"
  expect station.hear(poll, now) == "error {u64.max_value()} needs_padding\n"
  expect station.hear(poll.pad_end(400), now).starts_with("ok ")
}

test "a job's progress has to be padded too, and 400 bytes is enough" {
  now = Clock.monotonic()
  var station = Station(0, now)
  for text in ["1 map 0-71/0-27=100", "2 job 0 71 1"] {
    expect station.hear(text, now).starts_with("ok ")
  }

  expect station.hear("3 progress", now) == "error 3 needs_padding\n"
  expect station.hear("3 progress".pad_end(400), now).starts_with("ok ")
}

test "a poll from another machine is answered if it's a third of its reply's size" {
  now = Clock.monotonic()
  var station = Station(0, now)
  poll = "{each(1, 10, 100)} status"
  reply = station.hear(poll.pad_end(400), now)
  third = reply.size.ceil_div(3)
  expect station.hear(poll.pad_end(third), now) == reply
  expect station.hear(poll.pad_end(third - 1), now).ends_with(" needs_padding\n")
}

test "a change takes effect when it arrives, and not at the clock's last tick" {
  started = Clock.monotonic()
  var station = Station(3600, started)
  expect station.hear("1 start forward", started + 100ms) == "ok 1\n"
  expect station.hear("2 stop", started + 450ms) == "ok 2\n"

  // A request can get in between the clock being read for a tick and the tick itself.
  station.catch_up(started + 400ms)
  station.catch_up(started + 1s)
  expect station.machine.seconds == 3600
  expect station.machine.arm.tower_bearing(7) == 9000
}

test "time that a suspended server missed is made up to a day, and the rest is dropped" {
  (missed, made_up) = each((86_399, 86_399), (86_400, 86_400), (86_401, 86_400), (180_000, 86_400))
  started = Clock.monotonic()
  var station = Station(1000, started)
  for since in [0, 0, 1, 500] {
    station.catch_up(started + 1ms * (missed + since))
    expect station.machine.seconds == made_up + since
  }
}

test "a run that's started as a suspended server wakes uses only its own time" {
  (asleep, seconds) = each((100s, 86_400), (10s, 36_000))
  started = Clock.monotonic()
  var station = Station(3600, started)
  expect station.hear("1 map 0-71/0-27=5", started) == "ok 1\n"

  (awake, poll) = (started + asleep, "0 status".pad_end(400))
  expect station.hear(poll, awake).lines().has("time {seconds}")
  expect station.hear("2 start forward", awake) == "ok 2\n"
  expect station.hear("3 stop", awake + 1s) == "ok 3\n"
  status = station.hear(poll, awake + 1s)
  expect status.lines().has("time {seconds + 3600}")
  expect status.lines().has("meter_l 180633.600")
}

test "seconds that fell due within the last millisecond pass before a change too" {
  started = Clock.monotonic()
  var station = Station(3600, started)
  expect station.hear("1 start forward", started + 999us) == "ok 1\n"
  expect station.machine.seconds == 3
}

type Port = u16 where 1 <= it <= 3
type Number = u64 where it <= 3
type Pause = Int where 0 <= it <= 130

// Each kind of skip leaves its own mark on the machine's clock.
table Sent  | text: Str  | seconds: Int | reply: Str {
  short     | "skip 1"   | 1            | "ok N\n"
  long      | "skip 100" | 100          | "ok N\n"
  refused   | "repair"   | 0            | "error N no_fault\n"
  malformed | "skip 1 1" | 0            | "error N bad_arguments\n"
}

type Event = arrive(Port, Number, Sent) | pause(Pause)

data Accepted { port: Port, number: Number, sent: Sent, second: Int }

test "repeated and late changes from several callers agree with a plain list" (
  events: List<Event>,
) {
  started = Clock.monotonic()
  var station = Station { ..Station(0, started), callers: Callers(2) }
  var accepted = List<Accepted>(), second = 0, skipped = 0
  for event in events {
    match event {
      :pause(seconds) => second += seconds
      :arrive(port, number, sent) => {
        accepted.retain(each => second - each.second < 120)
        last = accepted.last_where(each => each.port == port)
        is_full = Set.of(accepted.map(each => each.port)).size == 2
        refusal: Str? = match last {
          some(was) if number > was.number or (number, sent) == (was.number, was.sent) => none
          some(_) => "error N stale\n"
          none => if is_full { "error N too_many_callers\n" } else { none }
        }

        expected = if sent == :malformed { sent.reply } else { refusal else sent.reply }
        if sent != :malformed and refusal is none {
          if last?.number != number { skipped += sent.seconds }
          accepted.push(Accepted { port, number, sent, second })
        }

        received = request_from("{number} {sent.text}")
        reply = station.answer(Endpoint { ..remote, port }, received, started + 1s * second)
        expect reply == expected.replace("N", "{number}")
        expect station.machine.seconds == skipped
      }
    }
  }
}
