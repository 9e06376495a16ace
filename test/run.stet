// Drives the built server over a real socket.
import exec
import net
import settings
import tasks

type Caller { socket: net.Socket, number: Int = 0 }

fn receive(socket: net.Socket) -> Text {
  var bytes = List<u8>()
  if tasks.limit_waits(20s, () => Udp.receive(socket, edit bytes, 65_535)) is not :ok(_, _) {
    panic("no reply")
  }

  bytes.utf8_lossy()
}

// Returns the reply's lines after the first, which has to be an "ok".
fn Caller.ask(edit self, command: Str) -> Text {
  @number += 1
  if Udp.write(@socket, "{@number} {command}") is not :sent { panic("couldn't send") }
  reply = receive(@socket)
  reply.strip_prefix("ok {@number}\n") else panic("the reply was {reply}")
}

// Returns the values on the line that begins with `name`.
fn values(reply: Str, name: Str) -> List<Text> {
  line = reply.lines().first_where(each => each.starts_with("{name} ")) else panic("no {name} line")
  line.words().list()[1..].map(word => "{word}")
}

fn total_ml(reply: Str, name: Str) -> Int {
  values(reply, name).sum(liters => liters.replace(".", "").to_int() else panic("not liters"))
}

// Uploads a map that gives every patch a value of its own, waters it and checks the books.
fn water_a_turn(edit caller: Caller) {
  blocks = List.filled_by(72, sector => {
    depths = List.filled_by(28, ring => if ring == sector % 28 { "x" } else { "{20 + ring}" })
    "{sector}/0-27={depths.join(",")}"
  })

  for command in ["map {blocks.join(" ")}", "wind 15", "start backward 360"] {
    _ = caller.ask(command)
  }

  for _ in 0..6 { _ = caller.ask("skip 86400") }
  status = caller.ask("status")
  if values(status, "mode") != ["stopped"] { panic("the turn didn't finish: {status}") }

  var credited_ml = total_ml(status, "wind_l") + total_ml(status, "runoff_l")
  for sector in 0..72 {
    reply = caller.ask("sector {sector}")
    credited_ml += total_ml(reply, "applied_l")
    for ring, liters in values(reply, "applied_l") {
      if (liters == "0.000") != (ring == sector % 28) { panic("sector {sector} is wrong: {reply}") }
    }
  }

  if credited_ml != total_ml(status, "meter_l") { panic("the liters don't add up: {status}") }
}

// A datagram full of blocks that each cover the field, and a day with every sprinkler running.
fn send_the_largest_requests(edit caller: Caller) {
  for command in ["map{" 0-71/0-27=5".repeat(5450)}", "start forward", "skip 86400"] {
    _ = caller.ask(command)
  }

  if values(caller.ask("status"), "time") != ["{7 * 86_400}"] { panic("a week didn't pass") }
}

// A hundred passes over the whole circle take 59 days.
fn run_the_longest_job(edit caller: Caller) {
  for command in ["stop", "skip 86400", "map 0-71/0-27=100", "job 0 71 1 100"] {
    _ = caller.ask(command)
  }

  runoff_ml = total_ml(caller.ask("status"), "runoff_l")
  for _ in 0..60 { _ = caller.ask("skip 86400") }
  progress = caller.ask("progress")
  if not progress.starts_with("state done\npass 100 of 100\n") { panic("not done: {progress}") }
  if values(progress, "meter_l") != ["50577408.000"] { panic("the meter is wrong: {progress}") }
  if total_ml(caller.ask("status"), "runoff_l") != runoff_ml { panic("a job's water ran off") }
}

// An hour of all 28 sprinklers is 180,633.6 liters, however long the skip.
fn run_the_longest_flush(edit caller: Caller) {
  before_ml = total_ml(caller.ask("status"), "meter_l")
  for command in ["flush 3600", "skip 86400"] { _ = caller.ask(command) }
  status = caller.ask("status")
  if values(status, "mode") != ["stopped"] { panic("the flush didn't end: {status}") }
  if total_ml(status, "meter_l") - before_ml != 180_633_600 {
    panic("the meter is wrong: {status}")
  }
}

// Each count has a loopback address of its own, so that it's a new caller.
fn ask_as_new_caller(count: Int, port: net.Port, request: Str) -> Text {
  address = "127.{1 + count / 62_500}.{count / 250 % 250}.{1 + count % 250}"
  socket = net.listen_udp(net.any_host(address), 0)
  if Udp.send(socket, "127.0.0.1", port, request) is not :sent { panic("couldn't send") }
  receive(socket)
}

// This takes a few seconds. It would take minutes if each change copied the table of callers.
fn fill_the_table_of_callers(edit caller: Caller, port: net.Port) {
  started = Clock.monotonic()
  for count in 1..100_000 {
    if ask_as_new_caller(count, port, "1 wind 5") != "ok 1\n" { panic("caller {count} failed") }
    if Clock.monotonic() - started > 90s { panic("only {count} callers were served in time") }
  }

  if ask_as_new_caller(0, port, "1 stop") != "error 1 too_many_callers\n" {
    panic("a caller over the limit wasn't refused")
  }

  _ = caller.ask("stop")
}

// The system hands some of the closed sockets' ports out again, which rising numbers make harmless.
fn skip_from_a_thousand_sockets(edit caller: Caller, port: net.Port) {
  for last_number in 0..1000 {
    var script = Caller { socket: connect(port), number: last_number }
    _ = script.ask("skip 1")
  }

  if values(caller.ask("status"), "time") != ["1000"] { panic("a skip was dropped") }
}

fn connect(port: net.Port) -> net.Socket {
  :ok(socket) = Udp.connect("127.0.0.1", port) else panic("couldn't open a socket")
  socket
}

fn with_fresh_server<E>(port: net.Port, session: fn(edit Caller) fails E) {
  program = Env.get("PROGRAM") else panic("PROGRAM isn't set")
  command = exec.any_program(program, ["--listen", "127.0.0.1:{port}", "--time-scale", "0"])
  :started(server) = exec.start(command, exec.Start { output: :pipe, error: :inherit })
    else panic("the server didn't start")
  if Exec.stream(server, :output)?.next() is none { panic("the server didn't start") }

  var caller = Caller { socket: connect(port) }
  session(edit caller)

  if exec.stop(server, :term, 10s) is not :exited(0) { panic("the server didn't stop cleanly") }
}

fn main() {
  port = settings.port("PORT") else panic("PORT isn't set")
  with_fresh_server(port, caller => skip_from_a_thousand_sockets(edit caller, port))
  with_fresh_server(port, caller => {
    water_a_turn(edit caller)
    send_the_largest_requests(edit caller)
    run_the_longest_job(edit caller)
    run_the_longest_flush(edit caller)
    fill_the_table_of_callers(edit caller, port)
  })
}
