// Each caller's latest change, so that a datagram that comes twice or late does no harm.

import addr { Endpoint }
import sha256
import shared_state { KeyQueue, Table, Visitor }
import ./request { Request }

// No datagram is expected to be this late. After it, a new program may use the same port.
const memory_time = 2m

// A digest stands for the command, since a map can be large.
data LatestChange { number: u64, digest: [u8; 32], reply: Text, heard: MonotonicTime }

pub type Callers {
  max_callers: Int,
  latest: Table<Endpoint, LatestChange> = Table(),
  by_age: KeyQueue<Endpoint> = KeyQueue(),
}

pub type Verdict = fresh | repeated(reply: Text) | stale | no_room

pub fn Callers.new(max_callers: Int = 100_000) -> Callers { Callers { max_callers } }

pub fn Callers.visit_tables(edit self, edit visitor: Visitor) {
  @latest.visit(edit visitor)
  @by_age.visit(edit visitor)
}

// The number of the caller's latest change, unless it has been forgotten.
pub spec fn Callers.last_number(self, caller: Endpoint) -> u64? { @latest.get(caller)?.number }

pub spec fn Callers.was_heard_since(self, caller: Endpoint, since: MonotonicTime) -> Bool {
  @latest.get(caller) is some(last) and last.heard >= since
}

pub spec fn Callers.is_newest(self, caller: Endpoint, number: u64) -> Bool {
  match @last_number(caller) {
    some(last) => number > last
    none => true
  }
}

// No caller that `earlier` had heard in the last two minutes has been forgotten, had its number
// lowered or had its time cut short.
pub spec fn Callers.keeps_recent(self, earlier: Callers, now: MonotonicTime) -> Bool {
  every caller: Endpoint {
    if earlier.latest.get(caller) is some(was) and now - was.heard < 2m {
      @latest.get(caller) is some(last)
        and last.number >= was.number
        and (last.heard == was.heard or last.heard == now)
    }
  }
}

// When it's full, new callers have to wait. Forgetting an old one early would let its commands
// run twice.
pub fn Callers.judge(self, caller: Endpoint, received: Request) -> Verdict {
  claim (result is :fresh | :no_room) == @is_newest(caller, received.number)
  claim (result is :no_room) == (@last_number(caller) is none and @latest.size() >= @max_callers)
  claim if result is :repeated(_) { @last_number(caller) == received.number }

  last = @latest.get(caller) else {
    return if @latest.size() < @max_callers { :fresh } else { :no_room }
  }

  if received.number > last.number { return :fresh }
  is_same = received.number == last.number and sha256.sha256(received.text) == last.digest
  if is_same { :repeated(last.reply) } else { :stale }
}

pub fn Callers.remember(
  edit self,
  caller: Endpoint,
  received: Request,
  reply: Str,
  now: MonotonicTime,
) {
  claim @last_number(caller) == received.number and @was_heard_since(caller, now)
  claim every other: Endpoint {
    other == caller or identical(@latest.get(other), (old @latest).get(other))
  }

  digest = sha256.sha256(received.text)
  @latest.put(caller, LatestChange { number: received.number, digest, reply, heard: now })
  @by_age.remove(caller)
  @by_age.push_back(caller)
}

pub fn Callers.forget_silent(edit self, now: MonotonicTime) {
  // A caller is kept for two minutes after it was last heard.
  claim every caller: Endpoint {
    if (old @latest).get(caller) is some(last) and now - last.heard < 2m {
      identical(@latest.get(caller), some(last))
    }
  }

  loop {
    oldest = @by_age.first() else return
    if now - @latest.at(oldest).heard < memory_time { return }
    @by_age.remove(oldest)
    @latest.remove(oldest)
  }
}
