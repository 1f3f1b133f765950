// What the real main does with a connection that begins as HTTP, TLS or STUN, or only seems to.
import server/scenarios { close, write_bytes_until }
import ./main { Heard, heard_in, send, status, with_server }
import ./protocol { Verb }

const turned_away: Heard = :closed("")

// Sends the pieces on a new connection, with a pause after each, and listens for 900 ms more.
fn send_pieces(pieces: [List<u8>], pause: Duration = 100ms) -> Heard {
  var earlier = ""
  for piece in pieces {
    match send("a", piece, patience: pause) {
      :open(text) => earlier.add(text)
      :closed(text) => return :closed(earlier + text)
    }
  }

  heard_in(write_bytes_until("a", "", 900ms, reply => reply.is_closed()), earlier)
}

fn cut_in_two(bytes: [u8], at: Int) -> List<List<u8>> { [copy bytes[..at], copy bytes[at..]] }

fn one_by_one(bytes: [u8]) -> List<List<u8>> { bytes.map(byte => [byte]) }

// Starts a new piece at each of these offsets.
fn cut_at(bytes: [u8], offsets: [u8]) -> List<List<u8>> {
  var pieces: List<List<u8>> = [[]]
  for offset, byte in bytes {
    if offsets.any(cut => Int(cut) == offset) { pieces.push([]) }
    pieces[pieces.size - 1].push(byte)
  }

  pieces
}

// **HTTP.**

test "an HTTP request is turned away, even if its method is a command" with scenarios {
  with_server(() => {
    request = each(
      "GET / HTTP/1.1\n",
      "GET / HTTP/1.1\r\n",
      "POST / HTTP/1.1\r\nHost: drill\r\n\r\nSTATUS\n",
      "STOP / HTTP/1.1\r\nHost: drill\r\n\r\nPUMPS 1\n",
    )
    expect send_pieces(each([copy request.bytes], one_by_one(request))) == turned_away
  })
}

test "an HTTP request is turned away, however long its URL" with scenarios {
  with_server(() => {
    request = "GET /{"a".repeat(each(242, 243, 252, 300, 7986, 7987, 20_000))} HTTP/1.1\r\n"
    expect send_pieces(cut_in_two(request, each(1, 257, request.size - 1))) == turned_away
  })
}

// **TLS and STUN.**

const tls_hello: List<u8> = [0x16, 3, 1, 0, 80, 1, 0, 0, 76, 3, 3]
const stun_request: List<u8> = [0, 1, 0, 0, 0x21, 0x12, 0xa4, 0x42, 1, 2, 3, 4]

// These two have a newline's byte in their header. The first is TURN's Connect request.
const stun_connect: List<u8> = [0, 0x0a, 0, 8, 0x21, 0x12, 0xa4, 0x42, 1, 2, 3, 4]
const tls_hello_of_522: List<u8> = [0x16, 3, 1, 2, 0x0a, 1, 0, 2, 6, 3, 3]

test "TLS and STUN are turned away at once, whole or in pieces, with or without a newline's byte"
    with scenarios {
  with_server(() => {
    hello_and_newline = concat([tls_hello, "\n".bytes])
    bytes = each(tls_hello, stun_request, stun_connect, tls_hello_of_522, hello_and_newline)
    pieces = each([copy bytes], cut_in_two(bytes, 1), cut_in_two(bytes, 4), one_by_one(bytes))
    expect send_pieces(pieces) == turned_away
  })
}

test "a STUN message that stalls after a newline's byte is taken for a line" with scenarios {
  with_server(() => {
    (pause, heard) = each((100ms, turned_away), (1s, Heard.closed("ERR unknown_command\n")))
    expect send_pieces(cut_in_two(stun_connect[..8], 2), pause) == heard
  })
}

// **Drawn greetings.**

type TlsMinorVersion = u8 where it <= 4
type StunClassAndMethod = u8 where it <= 3

type Target = path(padding: u8) | url(padding: u8) | server | authority(padding: u8)

fn Target.text(self) -> Text {
  match self {
    :path(padding) => "/{"a".repeat(padding)}"
    :url(padding) => "http://drill/{"a".repeat(padding)}"
    :server => "*"
    :authority(padding) => "{"a".repeat(padding)}.drill:443"
  }
}

// The fields that vary in each protocol's header. Over TCP, STUN may have its size in front.
type Greeting =
  | http(method: Verb?, target: Target, has_cr: Bool)
  | tls(minor: TlsMinorVersion, size_high: u8, size_low: u8)
  | stun(type_high: StunClassAndMethod, type_low: u8, size_low: u8)
  | framed_stun(size_low: u8)

fn Greeting.bytes(self) -> List<u8> {
  match self {
    :http(verb, target, has_cr) => {
      named = verb.map(command => command.name.upper_ascii()) else "OPTIONS"
      method = if target is :authority(_) { "CONNECT" } else { named }
      end = if has_cr { "\r\n" } else { "\n" }
      copy "{method} {target.text()} HTTP/1.1{end}".bytes
    }
    :tls(minor, high, low) => [0x16, 3, minor, high, low, 1, 0, high, low -% 4, 3, 3]
    :stun(high, low, size) => [high, low, 0, size, 0x21, 0x12, 0xa4, 0x42]
    :framed_stun(size) => [0, size +% 20, 0, 1, 0, size, 0x21, 0x12, 0xa4, 0x42]
  }
}

test "any greeting is turned away, however it's cut, and no command after it is answered" (
  greeting: Greeting,
  offsets: List<u8>,
  has_command: Bool,
) with scenarios {
  with_server(() => {
    bytes = concat([greeting.bytes(), if has_command { "\nPUMPS 1\n" } else { "" }])
    for pieces in [[bytes], cut_at(bytes, offsets), one_by_one(bytes)] {
      expect send_pieces(pieces) == turned_away
      close("a")
    }
  })
}

// **What isn't turned away.**

test "any other first line is answered, whole or in pieces" with scenarios {
  with_server(() => {
    refused = Heard.closed("ERR unknown_command\n")
    too_long = Heard.closed("ERR line_too_long\n")
    (line, heard) = each(
      ("REDY\n", refused),
      ("SSH-2.0-x\r\n", refused),
      ("\u{16}\n", refused),
      ("\u{0}\n", refused),
      ("\u{0}\u{1}\u{2}\nPUMPS 1\n", refused),
      ("\r\nGET / HTTP/1.1\r\n", refused),
      ("GET /{"a".repeat(300)}\n", too_long),
      ("PUMPS {"0".repeat(252)}", too_long),
      ("STOP /\n", Heard.open("ERR usage STOP\n")),
      ("PUMPS {"0".repeat(250)}\r\n", Heard.open("OK\n")),
      ("PUMPS 1\n", Heard.open("OK\n")),
    )
    expect send_pieces(each([copy line.bytes], one_by_one(line))) == heard
  })
}

test "after an OK, another protocol is just an unknown command" with scenarios {
  with_server(() => {
    expect send("a", "PUMPS 3\n") == :open("OK\n")
    for line in [copy "GET / HTTP/1.1".bytes, tls_hello, stun_request] {
      expect send("a", concat([line, "\n".bytes])) == :open("ERR unknown_command\n")
    }

    expect status("a").contains(" pumps=3 ")
  })
}

test "what follows an OK isn't screened, even where a STUN header would have its cookie"
    with scenarios {
  with_server(() => {
    bytes = concat(["STOP\r\n".bytes, stun_request[4..], "\n".bytes])
    expect send_pieces(each([bytes], one_by_one(bytes))) == :open("OK\nERR unknown_command\n")
  })
}
