import ./helpers { request_from }

fn parse(text: Str) -> Command fails Malformed { request_from("1 {text}").command() }

test "each command is read with its arguments, up to their limits" {
  expect parse("sector 0") == :poll(:sector(0)) and parse("sector 71") == :poll(:sector(71))
  expect parse("start forward") == :change(:start(:forward, none))
  expect parse("start forward 1") == :change(:start(:forward, 1))
  expect parse("start backward 36000") == :change(:start(:backward, 36_000))
  expect parse("wind 0") == :change(:wind(0)) and parse("wind 100") == :change(:wind(100))
  expect parse("mud 1 0 100") == :change(:mud(1, 0, 100))
  expect parse("mud 7 71 0") == :change(:mud(7, 71, 0))
  expect parse("skip 0") == :change(:skip(0)) and parse("skip 86400") == :change(:skip(86_400))
  expect parse("flush 1") == :change(:flush(1)) and parse("flush 3600") == :change(:flush(3600))
  expect parse("job 0 71 1") == :change(:job(Order { arc: Arc { first: 0, last: 71 }, pass_mm: 1 }))
  expect parse("job 71 0 30")
    == :change(:job(Order { arc: Arc { first: 71, last: 0 }, pass_mm: 30 }))
}

test "a job may have a limit on the wind" {
  kmh = each(0, 100)
  order = Order { arc: Arc { first: 2, last: 3 }, pass_mm: 25, max_wind_kmh: kmh }
  expect parse("job 2 3 25 {kmh}") == :change(:job(order))
}

test "an argument that's out of range, missing or left over is refused" {
  text = each(
    "sector 72",
    "sector",
    "sector 1 2",
    "start",
    "start forward 36001",
    "start forward -1",
    "start forward 1 2",
    "stop now",
    "repair 5",
    "wind 101",
    "wind 1.5",
    "wind 1 2",
    "mud 8 0 0",
    "mud 1 72 0",
    "mud 1 0 101",
    "mud 1 0",
    "mud 1 0 0 0",
    "skip -1",
    "skip 1 2",
    "skip 99999999999999999999",
    "job 72 0 25",
    "job 0 72 25",
    "job 0 71 0",
    "job 0 71 31",
    "job 0 71",
    "job 0 71 25 101",
    "job 0 71 25 x",
    "job 0 71 25 20 1",
    "resume 1",
    "progress 1",
    "cancel now",
    "flush -1",
    "flush 1.5",
  )
  expect parse(text) fails :bad_arguments
}
