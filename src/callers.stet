// Each caller's latest change, so that a datagram that comes twice or late does no harm.

import addr { Endpoint }
import sha256
import shared_state { KeyQueue, Table, Visitor }
import ./request { Request }

// No datagram is expected to be this late. After it, a new program may use the same port.
const memory_time = 2m

// A digest stands for the command, since a map can be large.
data LatestChange { number: u64, digest: [u8; 32], reply: Text, heard: MonotonicTime }

pub type Callers {
  max_callers: Int,
  latest: Table<Endpoint, LatestChange> = Table(),
  by_age: KeyQueue<Endpoint> = KeyQueue(),
}

pub type Verdict = fresh | repeated(reply: Text) | stale | no_room

pub fn Callers.new(max_callers: Int = 100_000) -> Callers { Callers { max_callers } }

pub fn Callers.visit_tables(edit self, edit visitor: Visitor) {
  @latest.visit(edit visitor)
  @by_age.visit(edit visitor)
}

// When it's full, new callers have to wait. Forgetting an old one early would let its commands
// run twice.
pub fn Callers.judge(self, caller: Endpoint, received: Request) -> Verdict {
  last = @latest.get(caller) else {
    return if @latest.size() < @max_callers { :fresh } else { :no_room }
  }

  if received.number > last.number { return :fresh }
  is_same = received.number == last.number and sha256.sha256(received.text) == last.digest
  if is_same { :repeated(last.reply) } else { :stale }
}

pub fn Callers.remember(
  edit self,
  caller: Endpoint,
  received: Request,
  reply: Str,
  now: MonotonicTime,
) {
  digest = sha256.sha256(received.text)
  @latest.put(caller, LatestChange { number: received.number, digest, reply, heard: now })
  @by_age.remove(caller)
  @by_age.push_back(caller)
}

pub fn Callers.forget_silent(edit self, now: MonotonicTime) {
  loop {
    oldest = @by_age.first() else return
    if now - @latest.at(oldest).heard < memory_time { return }
    @by_age.remove(oldest)
    @latest.remove(oldest)
  }
}
