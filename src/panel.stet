// The control panel: what each poll shows, and what each change does to the machine.

import ./machine { Machine }
import ./request { Change, Poll }

// Returns the reply's lines, each of which ends with a newline.
pub fn show(machine: Machine, poll: Poll) -> Text {
  match poll {
    :status => "time {machine.seconds}\n"
  }
}

pub fn apply(edit machine: Machine, change: Change) {
  match change {
    :skip(seconds) => machine.run_for(seconds)
  }
}
