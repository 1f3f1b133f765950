// Parses a line into a command. Every number's range is checked here.
import ./breakdowns { Breakdown, Part }
import ./hoist { Motion, Speed }
import ./hole { Meters, RequiredWidth }
import ./plant { Heaters, Pumps }
import ./rig { Job }
import ./units { Depth, SeasonTime, max_meters, micrometers_per_millimeter }

pub const max_line_size = 256

const max_width_millimeters = 2000
const max_deployment_hours = 240

// A depth as it's written: in meters, to the millimeter.
pub type WrittenDepth = Decimal(3)

pub type Command =
  | hole(Job)
  | need(width: RequiredWidth, deployment: SeasonTime)
  | heaters(Heaters)
  | pumps(Pumps)
  | reel(Motion)
  | stop
  | wait(SeasonTime)
  | status
  | profile(Meters)
  | ready
  | plan
  | auto
  | break(Breakdown)
  | escape

pub fn Command.may_take_long(self) -> Bool {
  match self {
    :wait(seconds) => seconds > 600
    :plan | :auto => true
    :hole(_) | :heaters(_) | :pumps(_) | :reel(_) | :stop | :status | :profile(_) | :ready => false
    :need(_, _) | :break(_) | :escape => false
  }
}

pub type ParseError = unknown_command | usage(Verb)

pub table Verb | usage: Str {
  hole         | "HOLE meters(1..{max_meters}) mm(1..{max_width_millimeters}) hours(1..{max_deployment_hours})"
  need         | "NEED mm(1..{max_width_millimeters}) hours(1..{max_deployment_hours})"
  heaters      | "HEATERS count(0..{plant.max_heaters})"
  pumps        | "PUMPS count(0..{plant.max_pumps})"
  reel         | "REEL meters(-1..{max_meters}) mm/s(1..{hoist.max_speed})"
  stop         | "STOP"
  wait         | "WAIT seconds(0..{units.season})"
  status       | "STATUS"
  profile      | "PROFILE meters(1..{max_meters})"
  ready        | "READY"
  plan         | "PLAN"
  auto         | "AUTO"
  break        | "BREAK part(heaters|pumps|reel) count(1..{plant.max_heaters}|1..{plant.max_pumps}|1) from(0..{units.season}) until(from+1..{units.season})"
  escape       | "ESCAPE"
}

// What follows ERR in the reply.
pub fn ParseError.reply(self) -> Text {
  match self {
    :unknown_command => "unknown_command"
    :usage(verb) => "usage {verb.usage}"
  }
}

pub fn parse(line: [u8]) -> Command fails ParseError {
  text = line.utf8_lossy()
  words = text.words().list()
  first = words.first() else fail ParseError.unknown_command
  verb = Verb.from_name(first.lower_ascii()) else fail ParseError.unknown_command
  parse_arguments(verb, words[1..]) else fail ParseError.usage(verb)
}

fn parse_arguments(verb: Verb, arguments: [Str]) -> Command? {
  match (verb, arguments) {
    (:hole, [meters, millimeters, hours]) => :hole(try parse_job(meters, millimeters, hours))
    (:need, [millimeters, hours]) => {
      (width, deployment) = try parse_need(millimeters, hours)
      :need(width, deployment)
    }
    (:heaters, [count]) => :heaters(try Heaters.of(try count.to_int()))
    (:pumps, [count]) => :pumps(try Pumps.of(try count.to_int()))
    (:reel, [depth, speed]) => :reel(try parse_motion(depth, speed))
    (:stop, []) => :stop
    (:wait, [seconds]) => :wait(try SeasonTime.of(try seconds.to_int()))
    (:status, []) => :status
    (:profile, [step]) => :profile(try Meters.of(try step.to_int()))
    (:ready, []) => :ready
    (:plan, []) => :plan
    (:auto, []) => :auto
    (:break, [part, count, from, until]) => :break(try parse_breakdown(part, count, from, until))
    (:escape, []) => :escape
    else => none
  }
}

fn parse_job(meters: Str, millimeters: Str, hours: Str) -> Job? {
  (width, deployment) = try parse_need(millimeters, hours)
  Job { meters: try Meters.of(try meters.to_int()), width, deployment }
}

fn parse_need(millimeters: Str, hours: Str) -> (RequiredWidth, SeasonTime)? {
  width = try millimeters.to_int()
  deployment = try hours.to_int()
  if not (1 <= width <= max_width_millimeters and 1 <= deployment <= max_deployment_hours) {
    return none
  }

  (width * micrometers_per_millimeter, deployment * 3600)
}

fn parse_motion(depth: Str, speed: Str) -> Motion? {
  meters = try WrittenDepth.read(depth)
  Motion { to: try Depth.of(meters.units), speed: try Speed.of(try speed.to_int()) }
}

fn parse_breakdown(name: Str, count: Str, from: Str, until: Str) -> Breakdown? {
  part = try Part.from_name(name.lower_ascii())
  failing = try count.to_int()
  begins = try SeasonTime.of(try from.to_int())
  ends = try SeasonTime.of(try until.to_int())
  if not (1 <= failing <= part.units and begins < ends) { return none }
  Breakdown { part, count: failing, from: begins, until: ends }
}
