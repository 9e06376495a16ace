// The server's state: one machine, kept in step with real time, that answers requests.

import addr { Endpoint }
import shared_state { Visitor }
import ./callers { Callers }
import ./machine { Machine }
import ./panel
import ./request { Change, Request }

// Simulated seconds in each real second.
pub type TimeScale = Int where 0 <= it <= 3600

// The most that's made up after the process has been suspended, so that it's soon answering again.
const max_catch_up_seconds = 86_400

pub type Station {
  machine: Machine,
  callers: Callers = Callers(),
  time_scale: TimeScale,
  started: MonotonicTime,
  paced_seconds: Int = 0,  // that fell due as real time passed, and were simulated or dropped
}
  // So the machine's claims about jobs apply, whatever requests have come.
  claim @machine.is_on_plan()

  // A second that has been simulated or dropped never falls due again.
  claim every method { @paced_seconds >= old @paced_seconds }

pub fn Station.new(time_scale: TimeScale, now: MonotonicTime) -> Station {
  Station { machine: Machine(), time_scale, started: now }
}

pub fn Station.visit_tables(edit self, edit visitor: Visitor) {
  @callers.visit_tables(edit visitor)
}

// The simulated seconds that have fallen due by `now`, and are yet to be simulated or dropped.
spec fn Station.due_seconds(self, now: MonotonicTime) -> Int {
  max((now - @started).micros() * @time_scale / 1_000_000 - @paced_seconds, 0)
}

// Time beyond the limit is dropped, since a later command would otherwise be charged with it.
pub fn Station.catch_up(edit self, now: MonotonicTime) {
  claim @callers.keeps_recent(old @callers, now)

  // Just what's due is simulated, up to a day of it, and none is left for later.
  claim @machine.seconds == old @machine.seconds + min((old self).due_seconds(now), 86_400)
  claim @paced_seconds == old @paced_seconds + (old self).due_seconds(now)

  @callers.forget_silent(now)
  due = (now - @started).micros() * @time_scale / 1_000_000
  if due <= @paced_seconds { return }
  @machine.run_for(min(due - @paced_seconds, max_catch_up_seconds))
  @paced_seconds = due
}

pub fn Station.answer(edit self, caller: Endpoint, received: Request, now: MonotonicTime) -> Text {
  claim @callers.keeps_recent(old @callers, now)

  @catch_up(now)
  @respond(caller, received, now)
}

fn Station.respond(edit self, caller: Endpoint, received: Request, now: MonotonicTime) -> Text {
  // So no second that was due before a request can be simulated after it.
  proved require @due_seconds(now) == 0

  // A poll changes nothing, and nor does a malformed request, such as a map with one bad block.
  claim received.command() returns :change(_) or identical(self, old self)

  // The machine changes only for a number that's higher than the caller's last, which it becomes.
  claim identical(@machine, old @machine)
    or ((old @callers).is_newest(caller, received.number)
      and @callers.last_number(caller) == received.number
      and @callers.was_heard_since(caller, now))

  // So a number that has been used stays used, whoever else calls.
  claim every anyone: Endpoint {
    if (old @callers).last_number(anyone) is some(used) { not @callers.is_newest(anyone, used) }
  }

  command = received.command() catch reason { return refuse(received, reason.name) }
  match command {
    :poll(poll) => {
      reply = accept(received, panel.show(@machine, poll))
      if may_send(caller, received, reply) { reply } else { refuse(received, "needs_padding") }
    }
    :change(change) => {
      reply = match @callers.judge(caller, received) {
        :fresh => @carry_out(received, change)
        :repeated(earlier_reply) => earlier_reply
        :stale => return refuse(received, "stale")
        :no_room => return refuse(received, "too_many_callers")
      }

      // A refusal is remembered too, or a late copy of a refused start could run after a repair.
      @callers.remember(caller, received, reply, now)
      reply
    }
  }
}

fn Station.carry_out(edit self, received: Request, change: Change) -> Text {
  panel.apply(edit @machine, change) catch reason { return refuse(received, reason.name) }
  accept(received, [])
}

// A sender's address can be forged, so large answers to small polls could be used to flood someone
// else. Callers on other machines pad their polls with spaces.
fn may_send(caller: Endpoint, received: Request, reply: Str) -> Bool {
  caller.address.scope() is :loopback or reply.size <= 3 * received.datagram_size
}

fn accept(received: Request, lines: [Text]) -> Text {
  var reply = "ok {received.number}\n"
  for line in lines { reply.add("{line}\n") }
  reply
}

fn refuse(received: Request, reason: Str) -> Text { "error {received.number} {reason}\n" }
