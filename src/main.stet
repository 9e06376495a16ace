// pivot --listen HOST:PORT [--time-scale N]
//
// A UDP server that plays a center pivot irrigator. README.md gives the protocol.

import cli
import io
import net
import serving
import shared_state { SharedState }
import tasks
import ./request
import ./station { Station, TimeScale }

const max_datagram_size = 65_535

shared port Shared = SharedState<Station>

data Options is cli.Cli {
  listen: net.Address,         // where requests are sent
  time_scale: TimeScale = 60,  // simulated seconds in each real one, or 0 to pause
}

data Datagram { sender: net.Peer, bytes: List<u8> }

fn next_datagram(socket: net.Socket) -> tasks.Next<Datagram> {
  var bytes = List<u8>()
  match Udp.receive(socket, edit bytes, max_datagram_size) {
    :ok(_, sender) => :ok(Datagram { sender, bytes })
    :refused | :timed_out => :not_yet
    :closed | :canceled | :malformed => :done
  }
}

fn handle_datagram(socket: net.Socket, datagram: Datagram) {
  received = request.read(datagram.bytes) else return
  caller = datagram.sender.endpoint() else panic("a UDP sender has an address")
  reply =
    shared_state.change(Shared, (state, _) => state.answer(caller, received, Clock.monotonic()))

  // A caller that gets no reply asks again.
  _ = Udp.reply(socket, datagram.sender, reply)
}

// Returns true if it was canceled, and false if the socket failed.
fn serve(socket: net.Socket) -> Bool {
  tasks.workers<Datagram>(
    limits: tasks.request_limits,
    () => next_datagram(socket),
    datagram => handle_datagram(socket, datagram),
  )
  tasks.is_canceled()
}

// Keeps the machine going while nobody polls, so that the next request has little to wait for.
fn keep_time() {
  tasks.workers<MonotonicTime>(
    max_tasks: 1,
    limits: tasks.request_limits,
    () => if tasks.sleep(1s) is :woke { :ok(Clock.monotonic()) } else { :done },
    now => shared_state.change(Shared, (state, _) => state.catch_up(now)),
  )
}

fn main() -> u8 {
  Options { listen, time_scale } = cli.read<Options>("pivot") catch e { return cli.report(e) }
  _serving = serving.begin()
  socket = net.listen_udp(listen.host, listen.port) catch e { return io.report(1, "pivot: {e}") }
  port = LocalPort.of_socket(socket) else return io.report(1, "pivot: the socket has no port")
  Console.line("listening on {listen.line_with_port(port)}")

  with Shared = shared_state.new(Station(time_scale, Clock.monotonic()), Station.visit_tables) {
    was_told_to_stop = tasks.cancel_when(
      () => tasks.cancel_when(() => serve(socket), keep_time),
      () => { _ = Signal.wait_for_term() },
    )
    if was_told_to_stop { 0 } else { io.report(1, "pivot: the socket failed") }
  }
}
