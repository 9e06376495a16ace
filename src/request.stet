// Reads a request, which is a number that the caller chose and then a command.

import ./arc { Arc }
import ./field { Direction, Sector, TowerNumber }
import ./ground { Grip }
import ./job { Order, PassMm }
import ./machine { Degrees, FlushSeconds }
import ./map_text
import ./prescription { Prescription }
import ./wind { WindKmh }

const max_skip = 86_400

pub type Skip = Int where 0 <= it <= max_skip

pub type Poll = status | towers | sprinklers | sector(Sector) | progress

pub type Change =
  | map(Prescription)
  | start(Direction, Degrees?)
  | stop
  | repair
  | wind(WindKmh)
  | mud(TowerNumber, Sector, Grip)
  | skip(Skip)
  | job(Order)
  | resume
  | cancel
  | flush(FlushSeconds)

pub type Command = poll(Poll) | change(Change)

pub type Malformed = unknown_command | bad_arguments

pub data Request { number: u64, text: Text, datagram_size: Int }

// Returns none for a datagram that deserves no reply. Replies begin with a word, so two servers
// can't be set answering each other forever.
pub fn read(datagram: [u8]) -> Request? {
  (number, text) = (try datagram.utf8()).trim().cut(' ')
  Request { number: try number.to_u64(), text: text else "", datagram_size: datagram.size }
}

pub fn Request.command(self) -> Command fails Malformed {
  words = @text.words().list()
  [verb, ..] = words[..] else fail :unknown_command
  arguments = words[1..]
  command = match verb {
    "status" => parse_plain(arguments, :poll(:status))
    "towers" => parse_plain(arguments, :poll(:towers))
    "sprinklers" => parse_plain(arguments, :poll(:sprinklers))
    "sector" => parse_sector(arguments)
    "progress" => parse_plain(arguments, :poll(:progress))
    "map" => parse_map(arguments)
    "start" => parse_start(arguments)
    "stop" => parse_plain(arguments, :change(:stop))
    "repair" => parse_plain(arguments, :change(:repair))
    "wind" => parse_wind(arguments)
    "mud" => parse_mud(arguments)
    "skip" => parse_skip(arguments)
    "job" => parse_job(arguments)
    "resume" => parse_plain(arguments, :change(:resume))
    "cancel" => parse_plain(arguments, :change(:cancel))
    "flush" => parse_flush(arguments)
    else => fail :unknown_command
  }

  command else fail :bad_arguments
}

fn parse_plain(arguments: [Str], take command: Command) -> Command? {
  if arguments.is_empty() { command } else { none }
}

fn parse_sector(arguments: [Str]) -> Command? {
  [sector] = arguments else return none
  :poll(:sector(try Sector.of(try sector.parse_digits(10))))
}

// A bare "map" is refused, since it would wipe out the exclusions of someone who meant to ask.
fn parse_map(arguments: [Str]) -> Command? {
  if arguments.is_empty() { return none }
  :change(:map(try map_text.parse(arguments)))
}

fn parse_start(arguments: [Str]) -> Command? {
  direction = try Direction.from_name(try arguments.first())
  match arguments {
    [_] => :change(:start(direction, none))
    [_, degrees] => :change(:start(direction, try Degrees.of(try degrees.parse_digits(10))))
    else => none
  }
}

fn parse_wind(arguments: [Str]) -> Command? {
  [kmh] = arguments else return none
  :change(:wind(try WindKmh.of(try kmh.parse_digits(10))))
}

fn parse_mud(arguments: [Str]) -> Command? {
  [tower, sector, grip] = arguments else return none
  :change(
    :mud(
      try TowerNumber.of(try tower.parse_digits(10)),
      try Sector.of(try sector.parse_digits(10)),
      try Grip.of(try grip.parse_digits(10)),
    )
  )
}

fn parse_skip(arguments: [Str]) -> Command? {
  [seconds] = arguments else return none
  :change(:skip(try Skip.of(try seconds.parse_digits(10))))
}

fn parse_job(arguments: [Str]) -> Command? {
  [first, last, pass_mm, ..] = arguments else return none
  max_wind_kmh: WindKmh? = match arguments[3..] {
    [] => none
    [kmh] => try WindKmh.of(try kmh.parse_digits(10))
    else => return none
  }

  arc = Arc {
    first: try Sector.of(try first.parse_digits(10)),
    last: try Sector.of(try last.parse_digits(10)),
  }

  :change(:job(Order { arc, pass_mm: try PassMm.of(try pass_mm.parse_digits(10)), max_wind_kmh }))
}

fn parse_flush(arguments: [Str]) -> Command? {
  [seconds] = arguments else return none
  :change(:flush(try FlushSeconds.of(try seconds.parse_digits(10))))
}
