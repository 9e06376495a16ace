// These tests run the real main on a simulated network and clock.
import tasks
import server/scenarios { checkpoint, main_host, send_sigterm, udp_connect_to, wait, write_bytes }

with scenarios

fn with_server(time_scale: Str, scenario: fn()) {
  scenarios.run(main, settings: ["--listen", "127.0.0.1:8090", "--time-scale", time_scale], () => {
    udp_connect_to("ann", 8090)
    scenario()
  })
}

// Returns the reply, which is empty if none came.
fn send(caller: Str, datagram: [u8]) -> Text {
  write_bytes(caller, datagram, 100ms).bytes().utf8_lossy()
}

// Returns the rest of the line of a poll's reply that begins with `name`.
fn poll(command: Str, name: Str) -> Text {
  reply = send("ann", "0 {command}")
  line = reply.lines().first_where(each => each.starts_with("{name} ")) else panic("no such line")
  line.trim_prefix("{name} ")
}

fn status(name: Str) -> Text { poll("status", name) }

fn expect_lines(command: Str, lines: [Str]) {
  reply = send("ann", "0 {command}")
  for line in lines { expect reply.lines().has(line) }
}

fn expect_every_valve_and_motor_off() {
  expect poll("sprinklers", "valve").count("off") == 28
  expect send("ann", "0 towers").count("motor off") == 7
}

fn to_ml(liters: Str) -> Int { liters.replace(".", "").to_int() else panic("not a number") }

// Numbers Ann's changes. A test writes its own numbers only if it's about the numbers, or about the
// exact datagram.
type Grower { number: Int = 0 }

fn Grower.change(edit self, commands: [Str]) {
  for command in commands {
    @number += 1
    expect send("ann", "{@number} {command}") == "ok {@number}\n"
  }
}

fn Grower.expect_refusal(edit self, reason: Str, commands: [Str]) {
  for command in commands {
    @number += 1
    expect send("ann", "{@number} {command}") == "error {@number} {reason}\n"
  }
}

// Sends the latest change again, as if its reply had been lost.
fn Grower.repeat(self, command: Str) {
  expect send("ann", "{@number} {command}") == "ok {@number}\n"
}

test "simulated time passes at the chosen scale" {
  with_server("10", () => {
    before = status("time").to_int() else panic("not a number")
    wait(60s)
    after = status("time").to_int() else panic("not a number")
    expect 600 <= after - before <= 602
  })
}

test "callers who ask during a suspension all find one day made up, and no more follows" {
  with_server("3600", () => {
    for i in 0..3 { udp_connect_to("caller-{i}", 8090) }
    before = status("time").to_int() else panic("not a number")
    main_host().pause(100s)
    replies =
      tasks.map_index(3, i => write_bytes("caller-{i}", "0 status", 2m).bytes().utf8_lossy())
    times = replies.map(reply => "{reply.lines()[1].trim_prefix("time ")}") + [status("time")]

    // The polls themselves take a fraction of a real second.
    for time in times {
      expect time.to_int() is some(after) and 86_400 <= after - before < 88_200
    }
  })
}

test "a paused machine moves only by skips" {
  with_server("0", () => {
    wait(60s)
    var grower = Grower {}
    grower.change(["skip 90\n"])
    expect status("time") == "90"
  })
}

test "polls show where the towers are" {
  with_server("0", () => {
    var grower = Grower {}
    grower.change(["start backward", "skip 140"])
    expect status("mode") == "running" and status("direction") == "backward"
    expect status("bearing") == "359.000"
    expect poll("towers", "tower 7") == "bearing 359.000 offset_mm 0 motor on grip 100"

    grower.change(["stop"])
    expect status("mode") == "stopped"
    expect send("ann", "5 towers").count("motor off") == 7
  })
}

test "README.md's job waters the map to the end, and gets the reply that's shown there" {
  with_server("0", () => {
    var grower = Grower {}
    grower.change(["map 0-71/0-27=8 2-3/8-11=x", "wind 12", "job 0 71 8", "skip 86400"])
    expect send("ann", "5 progress") == """
      ok 5
      state done
      pass 1 of 1
      began 0
      ended 80659
      planned_l 4034723.840
      meter_l 4034723.840
      map_l 3792640.419
      wind_l 242083.421

      """
    expect poll("sector 2", "applied_l").words().list()[8..12].all(liters => liters == "0.000")
  })
}

test "README.md's fault gets the reply that's shown there" {
  with_server("0", () => {
    var grower = Grower {}
    grower.change(["map 0-71/0-27=10 2-3/8-11=x", "wind 12", "mud 5 6 0"])
    grower.change(["start forward 360", "skip 10000"])
    expect send("ann", "6 status") == """
      ok 6
      time 10000
      mode faulted out_of_line 5
      direction forward
      bearing 30.107
      speed_percent 0.0
      mud 5
      wind_kmh 12
      meter_l 408346.624
      map_l 383845.840
      wind_l 24500.784
      runoff_l 0.000

      """
  })
}

test "a map replaces the last one, whole or not at all" {
  with_server("0", () => {
    var grower = Grower {}
    grower.change(["map 3/0-27=9 3/1-2=x,4"])
    expect poll("sector 3", "wanted_mm") == "9 x 4{" 9".repeat(25)}"

    grower.expect_refusal("bad_arguments", ["map 3/0-27=5 3/28=x", "map"])
    expect poll("sector 3", "wanted_mm").starts_with("9 x 4 ")

    grower.change(["map 3/0=1"])
    expect poll("sector 3", "wanted_mm") == "1{" 0".repeat(27)}"
  })
}

test "polls show the speed, each sprinkler's share and the water applied" {
  with_server("0", () => {
    var grower = Grower {}
    grower.change(["map 0/25-27=x,5,20", "start forward 5", "skip 10"])
    expect status("speed_percent") == "25.0"
    expect poll("sprinklers", "share_percent").ends_with(" 0.0 25.0 100.0")
    expect poll("sprinklers", "valve").ends_with(" off off on")

    grower.change(["skip 3600"])
    expect status("mode") == "stopped" and status("speed_percent") == "0.0"

    // The last stride takes the outermost sprinkler to the sector's edge, where it ends its pulse.
    expect poll("sector 0", "applied_mm").ends_with(" 0.0 5.0 20.0")
    expect poll("sector 0", "applied_l").ends_with(" 0.000 2374.400 9856.000")
    expect status("meter_l") == "12230.400" and status("map_l") == "12230.400"
  })
}

test "the liters that polls show add up to the meter's" {
  with_server("0", () => {
    var grower = Grower {}
    grower.change(["map 0-71/0-27=13 0-1/5-9=47 71/3=x", "wind 17", "start forward", "skip 20000"])

    var patches_ml = 0
    for sector in 0..72 {
      for liters in poll("sector {sector}", "applied_l").words() { patches_ml += to_ml(liters) }
    }

    (wind_ml, runoff_ml) = (to_ml(status("wind_l")), to_ml(status("runoff_l")))
    expect wind_ml > 0 and runoff_ml > 0 and patches_ml == to_ml(status("map_l"))
    expect patches_ml + wind_ml + runoff_ml == to_ml(status("meter_l"))
  })
}

test "polls show which towers are in mud" {
  with_server("0", () => {
    var grower = Grower {}
    expect status("mud") == "none"
    grower.change(["mud 2 0 60", "mud 5 0 90", "mud 6 1 10"])
    expect status("mud") == "2 5"
    expect poll("towers", "tower 2").ends_with(" grip 60")

    grower.change(["mud 2 0 100"])
    expect status("mud") == "5"
    grower.expect_refusal("bad_arguments", ["mud 0 0 50"])
  })
}

test "a fault lasts until it's repaired" {
  with_server("0", () => {
    var grower = Grower {}
    grower.expect_refusal("no_fault", ["repair"])
    grower.change(["mud 4 0 0", "start forward", "skip 60"])
    expect status("mode") == "faulted out_of_line 4" and status("mud") == "4"

    grower.change(["stop"])
    grower.expect_refusal("needs_repair", ["start backward"])

    grower.change(["repair"])
    expect status("mode") == "stopped" and status("mud") == "none"
    grower.change(["start forward", "skip 600"])
    expect status("mode") == "running"
  })
}

fn Grower.ask_too_early(edit self) {
  expect send("ann", "0 progress") == "ok 0\nstate none\n"
  @expect_refusal("nothing_to_water", ["job 0 71 25"])
  @expect_refusal("no_job", ["resume", "cancel"])
  @expect_refusal("bad_arguments", ["job 0 72 25", "job 0 71 31", "job 0 71 0", "job 0 71"])
}

fn Grower.begin_a_job(edit self) {
  @change(["map 0-71/0-27=50 3/8-11=x", "job 2 3 25 20"])
  @repeat("job 2 3 25 20")
  @change(["skip 700"])
  expect_lines("progress", ["state positioning", "pass 1 of 2", "began 0", "ended none"])
  expect_lines("progress", ["planned_l 666624.000", "meter_l 0.000"])
  expect status("bearing") == "5.000"
  @expect_refusal("job_open", ["start forward", "map 0/0=1", "job 0 71 25"])
}

fn Grower.meet_wind_and_mud(edit self) {
  @change(["skip 2000"])
  expect send("ann", "0 progress") == """
    ok 0
    state watering
    pass 1 of 2
    began 0
    ended none
    planned_l 666624.000
    meter_l 65228.800
    map_l 65228.800
    wind_l 0.000

    """
  expect status("speed_percent") == "20.0"

  bearing = status("bearing")
  @change(["wind 21", "skip 3600"])
  expect_lines("progress", ["state waiting_wind", "meter_l 65228.800"])
  expect_lines("status", ["mode running", "bearing {bearing}", "meter_l 65228.800"])

  @change(["wind 0", "mud 5 3 0", "skip 10000"])
  expect status("mode") == "faulted out_of_line 5" and poll("progress", "state") == "paused"
  @expect_refusal("needs_repair", ["resume"])
}

fn Grower.see_it_through(edit self) {
  @change(["repair", "skip 100"])
  expect poll("progress", "state") == "paused"
  @change(["resume", "skip 20000"])
  expect_lines("progress", ["state waiting_ground", "pass 2 of 2", "meter_l 333312.000"])
  expect status("bearing") == "20.000"

  @change(["skip 86400", "skip 86400"])
  expect_lines("progress", ["state done", "pass 2 of 2", "meter_l 666624.000", "map_l 666624.000"])
  expect_lines("status", ["mode stopped", "bearing 10.000", "runoff_l 0.000"])
  expect poll("sector 2", "applied_mm") == "50.0{" 50.0".repeat(27)}"
  expect poll("sector 3", "applied_mm") == "{"50.0 ".repeat(8)}0.0 0.0 0.0 0.0{" 50.0".repeat(16)}"
  expect poll("sector 3", "applied_l").words().list()[8..12].all(liters => liters == "0.000")
  for sector in [1, 4] {
    expect_lines("sector {sector}", ["applied_l{" 0.000".repeat(28)}"])
  }
}

fn Grower.water_across_north(edit self) {
  @change(["map 0-71/0-27=7 71/0=1", "wind 20", "job 70 0 3 20", "skip 3000"])
  expect_lines("progress", ["state watering", "pass 2 of 3", "began 209200"])
  expect status("direction") == "forward"
  expect poll("sector 71", "applied_mm") == "0.9{" 2.7".repeat(27)}"
  expect poll("sector 71", "wanted_mm") == "1{" 7".repeat(27)}"

  @change(["skip 5000"])
  expect_lines("progress", ["state done", "planned_l 147463.680", "meter_l 147463.680"])
  expect_lines("progress", ["map_l 132717.312", "wind_l 14746.368"])
  expect status("bearing") == "350.000"
}

fn Grower.water_the_whole_circle(edit self) {
  @change(["wind 0", "map 0-71/0-27=50", "job 70 69 25"])
  for _ in 0..8 { @change(["skip 86400"]) }
  expect_lines("progress", ["state done", "pass 2 of 2"])
  expect_lines("progress", ["meter_l 25288704.000", "map_l 25288704.000"])
  expect_lines("status", ["direction forward", "bearing 350.000", "runoff_l 0.000"])
}

fn Grower.cancel_a_job(edit self) {
  @change(["job 70 69 25", "skip 3000", "stop"])
  expect poll("progress", "state") == "paused"
  @change(["cancel"])
  expect_lines("progress", ["state cancelled", "pass 1 of 2", "began 908400", "ended 911400"])
  @expect_refusal("no_job", ["resume"])

  (report, meter_ml) = (send("ann", "0 progress"), to_ml(status("meter_l")))
  @change(["start forward 5", "skip 7000"])
  expect to_ml(status("meter_l")) > meter_ml and send("ann", "0 progress") == report
}

test "a grower's jobs, one after another on the same field" {
  set_time_limit(120s)
  with_server("0", () => {
    var grower = Grower {}
    grower.ask_too_early()
    grower.begin_a_job()
    grower.meet_wind_and_mud()
    grower.see_it_through()
    grower.water_across_north()
    grower.water_the_whole_circle()
    grower.cancel_a_job()
  })
}

test "of callers that ask for a job at once, one gets it, and its repeat doesn't begin another" {
  with_server("0", () => {
    var grower = Grower {}
    grower.change(["map 0-71/0-27=5"])
    for i in 0..3 { udp_connect_to("caller-{i}", 8090) }
    replies = simulate(only: [], () => tasks.map_index(3, i => send("caller-{i}", "1 job 0 0 5")))
    expect replies.sorted() == ["error 1 job_open\n", "error 1 job_open\n", "ok 1\n"]

    grower.change(["cancel"])
    for i, reply in replies { expect send("caller-{i}", "1 job 0 0 5") == reply }
    expect poll("progress", "state") == "cancelled"
  })
}

fn Grower.flush_a_dry_field(edit self) {
  @expect_refusal("bad_arguments", ["flush", "flush 0", "flush 3601", "flush 5 5"])
  @change(["flush 140", "skip 70"])
  expect_lines("status", ["mode flushing", "bearing 0.000", "speed_percent 0.0"])
  expect status("meter_l") == "3512.320"
  expect_lines("sprinklers", ["share_percent{" 100.0".repeat(28)}", "valve{" on".repeat(28)}"])

  @change(["skip 100"])
  expect_lines("status", ["mode stopped", "meter_l 7024.640", "map_l 7024.640"])
  expect_lines("sprinklers", ["valve{" off".repeat(28)}"])
  expect_lines("sector 0", ["applied_mm{" 1.0".repeat(28)}"])
  expect_lines("sector 71", ["applied_l{" 0.000".repeat(28)}"])
}

fn Grower.stop_a_flush_in_the_wind(edit self) {
  @change(["wind 20", "flush 600"])
  @repeat("flush 600")
  @change(["skip 100", "stop", "skip 100"])
  expect_lines("status", ["mode stopped", "meter_l 12042.240", "map_l 11540.480", "wind_l 501.760"])
}

fn Grower.flush_during_a_run(edit self) {
  @change(["wind 0", "map 0-71/0-27=5", "start forward", "skip 1050", "flush 280", "skip 140"])
  expect_lines("status", ["mode flushing", "bearing 7.500", "meter_l 71751.680"])
  @change(["start forward 5"])
  expect status("mode") == "running"

  @change(["skip 1000"])
  expect_lines("status", ["mode stopped", "bearing 12.500", "meter_l 106874.880"])
  expect_lines("sector 1", ["applied_mm{" 6.0".repeat(28)}"])
}

fn Grower.end_a_flush_with_a_job(edit self) {
  @change(["flush 600", "skip 10", "job 2 2 5"])
  @expect_refusal("job_open", ["flush 10"])
  @change(["skip 2000"])
  expect_lines("status", ["bearing 15.000", "meter_l 142499.840"])
  expect_lines("progress", ["state done", "meter_l 35123.200"])
}

fn Grower.flush_until_it_runs_off(edit self) {
  report = send("ann", "0 progress")
  @change(["flush 3600", "skip 3000", "flush 3600", "skip 4000"])
  expect_lines("status", ["mode stopped", "bearing 15.000", "meter_l 473661.440"])
  expect_lines("status", ["map_l 358883.840", "runoff_l 114275.840"])
  expect_lines("sector 3", ["applied_mm{" 30.9".repeat(28)}"])
  expect send("ann", "0 progress") == report
}

fn Grower.flush_during_a_fault(edit self) {
  @change(["mud 7 3 0", "start forward", "skip 10"])
  expect status("mode") == "faulted stuck 7"
  @expect_refusal("needs_repair", ["flush 10"])
}

test "a grower's flushes, one after another on the same field" {
  with_server("0", () => {
    var grower = Grower {}
    grower.flush_a_dry_field()
    grower.stop_a_flush_in_the_wind()
    grower.flush_during_a_run()
    grower.end_a_flush_with_a_job()
    grower.flush_until_it_runs_off()
    grower.flush_during_a_fault()
  })
}

test "callers that flush at once share one flush, and their repeats don't make it last longer" {
  with_server("0", () => {
    var grower = Grower {}
    for i in 0..3 { udp_connect_to("caller-{i}", 8090) }
    for _ in 0..2 {
      replies = simulate(only: [], () => tasks.map_index(3, i => send("caller-{i}", "1 flush 140")))
      expect replies.all(reply => reply == "ok 1\n")
      grower.change(["skip 100"])
    }

    expect_lines("status", ["mode stopped", "meter_l 7024.640"])
  })
}

fn Grower.water_beside_a_dry_outer_track(edit self) {
  @change(["map 0-71/0-23=30", "job 0 0 5", "skip 20000"])
  expect_lines("status", ["mode stopped", "bearing 0.000", "meter_l 154828.800", "runoff_l 0.000"])
  expect_lines("progress", ["state done", "pass 6 of 6"])
  expect_lines("sector 0", ["applied_mm{" 30.0".repeat(24)}{" 0.0".repeat(4)}"])

  @change(["map 0-71/0-27=30 11/24-27=x", "job 10 13 5", "skip 40000"])
  expect_lines("status", ["mode stopped", "bearing 50.000", "meter_l 941875.200"])
  expect_lines("progress", ["state done", "meter_l 787046.400"])
}

fn Grower.walk_over_wet_ground(edit self) {
  @change(["map 0-71/0-27=25 0-71/24-27=x", "job 20 23 25", "skip 23000"])
  expect_lines("status", ["mode stopped", "bearing 120.000", "meter_l 1457971.200"])

  @change(["map 0-71/0-27=5", "job 18 18 5", "skip 8000"])
  expect_lines("status", ["mode stopped", "bearing 90.000"])
  expect_lines("status", ["meter_l 1493094.400", "runoff_l 0.000"])
  expect poll("progress", "state") == "done"
}

fn Grower.walk_into_a_mud_hole(edit self) {
  @change(["mud 5 30 0", "job 30 30 5", "skip 12000"])
  expect_lines("status", ["mode faulted out_of_line 5", "bearing 150.107"])

  @change(["repair", "resume", "skip 2000"])
  expect_lines("status", ["mode stopped", "bearing 155.000", "meter_l 1528217.600"])
}

fn Grower.change_the_map_during_a_run(edit self) {
  (on, off) = (" on".repeat(4), " off".repeat(4))
  @change(["start forward", "skip 100", "map 0-71/0-27=5"])
  expect_lines("sprinklers", ["valve{on.repeat(7)}"])
  @change(["map 0-71/0-27=5 31/8-11=x 31/0-3=0"])
  expect_lines("sprinklers", ["valve{on}{on}{off}{on.repeat(4)}"])
  @change(["skip 1"])
  expect_lines("sprinklers", ["valve{off}{on}{off}{on.repeat(4)}"])
  @change(["stop"])
  expect_lines("status", ["time 105101", "meter_l 1533279.232"])
}

test "a grower's day on wet ground" {
  set_time_limit(120s)
  with_server("0", () => {
    var grower = Grower {}
    grower.water_beside_a_dry_outer_track()
    grower.walk_over_wet_ground()
    grower.walk_into_a_mud_hole()
    grower.change_the_map_during_a_run()
  })
}

test "a job holds its end tower for a second, while the other towers and the water go on" {
  with_server("0", () => {
    var grower = Grower {}
    grower.change(["map 0-71/0-23=30", "job 0 0 5", "skip 3346"])
    expect_lines("status", ["bearing 3.900", "meter_l 123346.944"])
    expect poll("towers", "tower 6").contains(" offset_mm -202 ")

    grower.change(["skip 1"])
    expect_lines("status", ["bearing 3.900", "meter_l 123383.808", "speed_percent 100.0"])
    expect poll("towers", "tower 6").contains(" offset_mm -162 ")
    for tower in 1..=6 {
      expect poll("towers", "tower {tower}").contains(" motor on ")
    }

    expect poll("towers", "tower 7").contains(" motor off ")
    expect_lines("progress", ["state watering", "pass 5 of 6"])
  })
}

test "a job stops a millimeter short of an excluded patch until its pulse has ended" {
  with_server("0", () => {
    var grower = Grower {}
    grower.change(["map 0/0-27=10 1/27=x", "job 0 0 10", "skip 1399"])
    expect_lines("status", ["mode running", "bearing 4.999"])
    expect poll("sprinklers", "valve").count("on") == 28

    grower.change(["skip 2"])
    expect_lines("status", ["mode stopped", "bearing 5.000"])
    expect_lines("progress", ["state done", "ended 1401", "meter_l 70246.400"])
  })
}

test "a job that replaces a plain run, and has to wait at once, brings the machine to rest" {
  with_server("0", () => {
    var grower = Grower {}
    grower.change(["map 0-71/0-27=5", "start forward", "skip 700", "wind 10"])
    expect poll("sprinklers", "valve").count("on") == 28

    grower.change(["job 1 1 5 9"])
    expect status("mode") == "running" and poll("progress", "state") == "waiting_wind"
    expect_every_valve_and_motor_off()

    grower.change(["wind 9", "skip 700"])
    expect_lines("progress", ["state done", "ended 1400", "meter_l 35123.200", "wind_l 1580.544"])
  })
}

test "the valves go off between a flush and a run, but not between two runs" {
  with_server("0", () => {
    var grower = Grower {}
    grower.change(["map 0-71/0-27=5", "flush 100", "skip 10", "start forward"])
    expect poll("sprinklers", "valve").count("off") == 28

    grower.change(["skip 10", "start backward"])
    expect poll("sprinklers", "valve").count("on") == 28

    grower.change(["flush 100"])
    expect_every_valve_and_motor_off()
    expect_lines("status", ["mode flushing", "direction backward"])
    expect_lines("status", ["bearing 0.071", "meter_l 1003.520"])
  })
}

test "an end tower with a grip of 99 is as fast as ever, and one with 98 isn't" {
  with_server("0", () => {
    var grower = Grower {}
    grower.change(["mud 7 0 99", "start forward 1", "skip 140"])
    expect_lines("status", ["mode stopped", "bearing 1.000"])

    grower.change(["mud 7 0 98", "start forward 1", "skip 140"])
    expect_lines("status", ["mode running", "bearing 1.835", "speed_percent 100.0"])
  })
}

test "the highest number is 2^64 - 1, and the numbers don't wrap after it" {
  with_server("0", () => {
    expect send("ann", "18446744073709551616 status") == ""
    for text in ["18446744073709551615 skip 5", "18446744073709551615 skip 5\n"] {
      expect send("ann", text) == "ok 18446744073709551615\n"
    }

    expect send("ann", "0 stop") == "error 0 stale\n"
    expect status("time") == "5"
  })
}

test "a change that comes twice is made once, and one that comes late isn't made" {
  with_server("0", () => {
    for _ in 0..2 { expect send("ann", "1 skip 10") == "ok 1\n" }
    expect status("time") == "10"

    expect send("ann", "3 stop") == "ok 3\n"
    expect send("ann", "2 start forward") == "error 2 stale\n"
    expect send("ann", "3 start forward") == "error 3 stale\n"
    expect status("mode") == "stopped"
  })
}

test "a repeat that comes after the next change is stale, although it was made the first time" {
  with_server("0", () => {
    replies = ["2001 skip 100", "2002 wind 5", "2001 skip 100"].map(text => send("ann", text))
    expect replies == ["ok 2001\n", "ok 2002\n", "error 2001 stale\n"]
    expect status("time") == "100"
  })
}

test "a late copy of a refused start doesn't run after someone else's repair" {
  with_server("0", () => {
    udp_connect_to("bob", 8090)
    for command in ["1 mud 7 0 0", "2 start forward", "3 skip 1"] { _ = send("ann", command) }
    expect send("ann", "4 start forward") == "error 4 needs_repair\n"
    expect send("bob", "1 repair") == "ok 1\n"
    expect send("ann", "4 start forward") == "error 4 needs_repair\n"
    expect status("mode") == "stopped"
  })
}

test "a caller's numbers begin again after two minutes without a change" {
  with_server("0", () => {
    expect send("ann", "9 skip 1") == "ok 9\n"
    wait(100s)
    expect send("ann", "9 skip 1") == "ok 9\n"
    wait(100s)
    expect send("ann", "1 skip 1") == "error 1 stale\n"
    wait(21s)
    expect send("ann", "1 skip 1") == "ok 1\n"
    expect status("time") == "2"
  })
}

test "callers that act at once, and send everything twice, each have their changes made once" {
  with_server("0", () => {
    for i in 0..3 { udp_connect_to("caller-{i}", 8090) }
    replies = simulate(only: [], () => tasks.map_index(3, i => {
      [1, 1, 2, 2].map(number => send("caller-{i}", "{number} skip 10")).join("")
    }))

    expect replies.all(each => each == "ok 1\nok 1\nok 2\nok 2\n")
    expect status("time") == "60"
  })
}

test "a malformed request is refused by its number" {
  with_server("0", () => {
    expect send("ann", "1") == "error 1 unknown_command\n"
    expect send("ann", "2 dance") == "error 2 unknown_command\n"
    expect send("ann", "3 skip 86401") == "error 3 bad_arguments\n"
    expect send("ann", "4 status please") == "error 4 bad_arguments\n"
    expect send("ann", "5 start sideways") == "error 5 bad_arguments\n"
    expect send("ann", "6 start forward 0") == "error 6 bad_arguments\n"
  })
}

test "a datagram that isn't a request gets no reply" {
  with_server("0", () => {
    for text in ["status", "ok 1\n", "error 1 unknown_command\n", "-1 status"] {
      expect send("ann", text) == ""
    }

    expect send("ann", ['1', ' ', 0xff]) == ""
  })
}

test "the server stops at once when it's told to" {
  with_server("60", () => {
    since = checkpoint()
    send_sigterm()
    expect since.exit_codes() == [0] and checkpoint().at - since.at < 1000
  })
}
