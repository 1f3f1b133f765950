// Parses a line into a command. Every number's range is checked here.
import ./plant { Heaters, Pumps }

pub type Command = heaters(Heaters) | pumps(Pumps) | status

pub type ParseError = unknown_command | usage(Verb)

pub table Verb | usage: Str {
  heaters      | "HEATERS count(0..{plant.max_heaters})"
  pumps        | "PUMPS count(0..{plant.max_pumps})"
  status       | "STATUS"
}

// What follows ERR in the reply.
pub fn ParseError.reply(self) -> Text {
  match self {
    :unknown_command => "unknown_command"
    :usage(verb) => "usage {verb.usage}"
  }
}

pub fn parse(line: [u8]) -> Command fails ParseError {
  text = line.utf8() else fail ParseError.unknown_command
  words = text.words().list()
  first = words.first() else fail ParseError.unknown_command
  verb = Verb.from_name(first.lower_ascii()) else fail ParseError.unknown_command
  parse_arguments(verb, words[1..]) else fail ParseError.usage(verb)
}

fn parse_arguments(verb: Verb, arguments: [Str]) -> Command? {
  match (verb, arguments) {
    (:heaters, [count]) => :heaters(try Heaters.of(try count.to_int()))
    (:pumps, [count]) => :pumps(try Pumps.of(try count.to_int()))
    (:status, []) => :status
    else => none
  }
}
