// Drives the built server over a real socket.
import exec
import net
import settings
import tasks

type Caller { socket: net.Socket, number: Int = 0 }

// Returns the reply's lines after the first, which has to be an "ok".
fn Caller.ask(edit self, command: Str) -> Text {
  @number += 1
  if Udp.write(@socket, "{@number} {command}") is not :sent { panic("couldn't send") }
  var bytes = List<u8>()
  if tasks.limit_waits(20s, () => Udp.receive(@socket, edit bytes, 65_535)) is not :ok(_, _) {
    panic("no reply")
  }

  reply = bytes.utf8_lossy()
  reply.strip_prefix("ok {@number}\n") else panic("the reply was {reply}")
}

fn main() {
  program = Env.get("PROGRAM") else panic("PROGRAM isn't set")
  port = settings.port("PORT") else panic("PORT isn't set")
  command = exec.any_program(program, ["--listen", "127.0.0.1:{port}", "--time-scale", "0"])
  :started(server) = exec.start(command, exec.Start { output: :pipe, error: :inherit })
    else panic("the server didn't start")
  if Exec.stream(server, :output)?.next() is none { panic("the server didn't start") }

  :ok(socket) = Udp.connect("127.0.0.1", port) else panic("couldn't open a socket")
  var caller = Caller { socket }
  _ = caller.ask("skip 86400")
  if not caller.ask("status").starts_with("time 86400\n") { panic("the day didn't pass") }

  if exec.stop(server, :term, 10s) is not :exited(0) { panic("the server didn't stop cleanly") }
}
