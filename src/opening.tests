test "request lines of any version and form are HTTP" {
  line = each("PRI * HTTP/2.0", "GET / HTTP/1.0", "M-SEARCH * HTTP/1.1", "stop /\u{e9} HTTP/1.1")
  expect judge("{line}\r\n") == :other_protocol
}

test "lines that only resemble a request aren't HTTP" {
  line = each(
    "GET /",
    "GET HTTP/1.1",
    "GET / http/1.1",
    "GET / HTTP/x",
    "GET / HTTP/1.1 x",
    "GET /a b HTTP/1.1",
    "GET /a\tb HTTP/1.1",
    " / HTTP/1.1",
    "GET: / HTTP/1.1",
  )
  expect judge("{line}\r\n") == :lines
}

test "a URL that never ends is turned away after 8000 bytes" {
  expect judge("GET /{"a".repeat(7995)}") == :unfinished
  expect judge("GET /{"a".repeat(7996)}") == :other_protocol
}

// Pieces of commands, and of each other protocol.
type Piece = stop | slash | version | padding(u8) | cr | lf | tls | zero | cookie | byte(u8)

type Pieces = List<Piece> where it.size <= 8

fn joined(pieces: Pieces) -> List<u8> {
  pieces.flat_map(piece => match piece {
    :stop => copy "STOP".bytes
    :slash => copy " /".bytes
    :version => copy " HTTP/1.1".bytes
    :padding(size) => List.filled(size, u8('a'))
    :cr => ['\r']
    :lf => ['\n']
    :tls => [0x16, 3]
    :zero => [0]
    :cookie => [0x21, 0x12, 0xa4, 0x42]
    :byte(byte) => [byte]
  })
}

test "a verdict on the first bytes is the verdict on them all" (pieces: Pieces) {
  bytes = joined(pieces)
  for size in 0..bytes.size {
    early = judge(bytes[..size])
    if early is :other_protocol | :lines { expect judge(bytes) == early }
  }
}

test "a connection that begins with a command is served, whatever follows" (pieces: Pieces) {
  line = each("STOP\n", "STOP\r\n", "\nSTOP\n", " stop\n", "PUMPS 3\n")
  expect judge(concat([line.bytes, joined(pieces)])) == :lines
}
