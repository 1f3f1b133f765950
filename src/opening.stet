// Tells from a connection's first bytes whether its client is speaking some other protocol.
//
// The listener's own screen won't do. It never waits to find out, so a greeting that comes in
// pieces can get a reply first, and it can take the line after a STOP for the rest of a STUN
// header.
import ./protocol { max_line_size }

const tls_handshake = 0x1603
const stun_cookie = 0x2112_a442

// This is up to the end of the cookie, with the two bytes of size that may come first over TCP.
const stun_header_size = 10

// HTTP's standard asks that request lines this long be read. A longer one is judged by its start.
const max_request_line_size = 8000

const method_bytes = ascii_set_where(c => c.is_letter() or c.is_digit() or "!#$%&'*+-.^_`|~".has(c))

// More bytes never change either of the first two.
pub type Opening =
  | other_protocol
  | lines  // They're to be read as commands, though they may not be good ones.
  | unfinished
  | line_or_stun  // It's a whole line, unless its newline is just a byte of a STUN header.

pub fn judge(bytes: [u8]) -> Opening {
  (first, rest) = bytes.cut('\n')
  line = first.strip_suffix("\r") else first

  // Every STUN message in use starts with one of these bytes, and no command does.
  may_be_stun = bytes.first() is some(0..=3)
  if is_tls_or_stun(if may_be_stun { bytes } else { line }) { return :other_protocol }

  // A line that's too long for a command is refused at once, unless it may be a request line.
  if line.size > max_line_size and not begins_long_request(line[..max_line_size]) { return :lines }
  if line.size > max_request_line_size { return :other_protocol }

  if rest is none { return :unfinished }
  if is_request_line(line) { return :other_protocol }
  if may_be_stun and bytes.size < stun_header_size { :line_or_stun } else { :lines }
}

fn is_tls_or_stun(header: [u8]) -> Bool {
  header.be16(0) == tls_handshake or header.be32(4) == stun_cookie or header.be32(6) == stun_cookie
}

fn is_request_line(line: [u8]) -> Bool {
  [method, target, version] = line.split_n(' ', 3) else return false
  number = version.strip_prefix("HTTP/") else return false
  is_method(method)
    and target.all(byte => byte > ' ')
    and number.all(byte => byte.is_digit() or byte == '.')
}

// What makes a request line long is a path, a URL, or the host that follows CONNECT.
fn begins_long_request(start: [u8]) -> Bool {
  [method, target, ..] = start.split_n(' ', 3) else return false
  is_method(method) and (target.starts_with("/") or target.contains("://") or method == "CONNECT")
}

fn is_method(word: [u8]) -> Bool {
  not word.is_empty() and word.all(byte => method_bytes.has(byte))
}
