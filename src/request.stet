// Reads a request, which is a number that the caller chose and then a command.

pub const max_skip = 86_400

pub type Skip = Int where 0 <= it <= max_skip

pub type Poll = status
pub type Change = skip(Skip)
pub type Command = poll(Poll) | change(Change)

pub type Malformed = unknown_command | bad_arguments

pub data Request { number: u64, text: Text }

// Returns none for a datagram that deserves no reply. Replies begin with a word, so two servers
// can't be set answering each other forever.
pub fn read(datagram: [u8]) -> Request? {
  (number, text) = (try datagram.utf8()).trim().cut(' ')
  Request { number: try number.to_u64(), text: text else "" }
}

pub fn Request.command(self) -> Command fails Malformed {
  words = @text.words().list()
  [verb, ..] = words[..] else fail :unknown_command
  arguments = words[1..]
  command = match verb {
    "status" => parse_plain(arguments, :poll(:status))
    "skip" => parse_skip(arguments)
    else => fail :unknown_command
  }

  command else fail :bad_arguments
}

fn parse_plain(arguments: [Str], take command: Command) -> Command? {
  if arguments.is_empty() { command } else { none }
}

fn parse_skip(arguments: [Str]) -> Command? {
  [seconds] = arguments else return none
  :change(:skip(try Skip.of(try seconds.parse_digits(10))))
}
