// STOMP 1.2 frames, and their bytes on the wire. A frame is a head (the command line, the header
// lines and a blank line), then a body, then a NUL.
import ./grammar { Header, ends_blank_line, is_head }

pub const max_head_size = 16 << 10
pub const max_headers = 128
pub const max_body_size = 1 << 20

pub type Headers = Map<Text, Text>
pub data Frame { command: Text, headers: Headers = Map(), body: List<u8> = [] }

// A frame, and the number of bytes that it took up.
pub data Decoded { frame: Frame, size: Int }

pub table Problem  | message: Str {
  head_too_large   | "the headers are too large"
  too_many_headers | "there are too many headers"
  unfinished_head  | "the frame ends before its blank line"
  not_utf8         | "the headers aren't UTF-8"
  bad_header       | "a header needs a name and a colon"
  bad_escape       | "a header has an undefined escape"
  bad_length       | "content-length isn't a number"
  missing_nul      | "no NUL follows content-length bytes of body"
  body_too_large   | "the body is too large"
}

// `receipt` is the frame's receipt header, if that can be read.
pub data Malformed { problem: Problem, receipt: Text? }

// Returns the size of the blank lines that `input` begins with, which may come between frames.
pub fn padding_size(input: [u8]) -> Int {
  claim 0 <= result <= input.size and every byte in input[..result] { byte == '\n' or byte == '\r' }
  claim not input[result..].starts_with("\n") and not input[result..].starts_with("\r\n")

  var size = 0
  loop {
    if input[size..].starts_with("\n") {
      size += 1
    } else if input[size..].starts_with("\r\n") {
      size += 2
    } else {
      return size
    }
  }
}

// Reads the frame that `input` begins with, or returns none if only part of it has arrived.
pub fn decode(input: [u8]) -> Decoded? fails Malformed {
  claim never panics
  claim terminates

  // The body is the input's own bytes, from the first blank line up to a NUL.
  claim if succeeds and result is some(decoded) {
    start = decoded.size - 1 - decoded.frame.body.size
    0 < start
      and decoded.size <= input.size
      and is_head(input, start)
      and input[start..decoded.size] == decoded.frame.body + [0]
  }

  // It has exactly the size that content-length gives, and without that header it has no NUL.
  claim if succeeds and result is some(decoded) {
    match decoded.frame.headers.get("content-length") {
      some(digits) => digits.to_int() == decoded.frame.body.size
      none => not decoded.frame.body.has(0)
    }
  }

  // It never waits on more input than the largest frame, so a client can't have it kept without
  // end.
  claim if succeeds and result is none { input.size <= (16 << 10) + (1 << 20) }

  // Its headers can be written again, as they are when a marker is passed on.
  claim if succeeds and result is some(decoded) { are_writable(decoded.frame.headers) }

  {
    head_size = try measure_head(input)
    head = parse_head(input[..head_size])
    end = head_size + try measure_body(input[head_size..], declared_size(head.headers))
    Decoded { frame: Frame { ..head, body: input[head_size..end] }, size: end + 1 }
  } catch problem {
    fail Malformed { problem, receipt: receipt_in(input) }
  }
}

// Finds the first receipt header among the whole lines of a head, whatever is wrong with the rest.
pub fn receipt_in(input: [u8]) -> Text? {
  (head, _) = input.first_items(max_head_size).cut(0)
  (first_line, some(headers)) = head.cut('\n') else return none
  var rest = headers
  while rest.cut('\n') is (line, some(later)) and not without_cr(line).is_empty() {
    if without_cr(line).strip_prefix("receipt:") is some(raw) {
      value = try raw.utf8()
      if not has_escapes(without_cr(first_line).utf8_lossy()) { return value }
      return unescape(value) catch _ { return none }
    }

    rest = later
  }

  none
}

fn without_cr(line: [u8]) -> [u8] { line.strip_suffix("\r") else line }

// Wherever the network splits the input, a frame that's read from the first part is the one that
// would have been read from the whole, and a first part is refused only if the whole is.
pub proof fn splits_change_nothing(input: [u8], split: Size) {
  require split <= input.size
  claim if outcome(input[..split]) is not :waiting { outcome(input[..split]) == outcome(input) }
}

// Every valid frame is read, whatever follows it, with the command, headers and body that it has.
pub proof fn valid_frames_are_read(input: [u8], head: [u8], body: [u8]) {
  require grammar.begins_with_frame(input, head, body)
  claim decode(input) is some(decoded)
    and decoded.size == head.size + body.size + 1
    and decoded.frame.body == body
    and says(head, decoded.frame)
}

// Whether `read` has the command and the headers that are in `head`, and no others.
pub spec fn says(head: [u8], read: Frame) -> Bool {
  read.command == grammar.command_of(head)
    and every name: Text { read.headers.get(name) == grammar.header_of(head, name) }
}

pub spec fn are_writable(headers: Headers) -> Bool {
  every name, value in headers { grammar.is_writable(Header { name, value }) }
}

type Outcome = waiting | read(Decoded) | refused

fn outcome(input: [u8]) -> Outcome {
  next = decode(input) catch _ { return :refused }
  :read(next else return :waiting)
}

// Returns the size of the head, with its blank line, or none if more of it is still to come.
fn measure_head(input: [u8]) -> Int? fails Problem {
  claim if succeeds and result is some(size) { is_head(input, size) }
  claim if succeeds { (result else input.size) <= max_head_size }
  claim if succeeds {
    every at in 0..(result else input.size) { input[at] != 0 }
  }

  claim if succeeds and result is none {
    every at in 0..input.size { not ends_blank_line(input, at) }
  }

  claim if fails {
    any bad in 0..input.size {
      (bad >= max_head_size or input[bad] == 0)
        and every at in 0..bad { not ends_blank_line(input, at) }
    }
  }

  for at, byte in input {
    if at >= max_head_size { fail Problem.head_too_large }
    if byte == 0 { fail Problem.unfinished_head }
    if byte == '\n' and (input[..at].ends_with("\n") or input[..at].ends_with("\n\r")) {
      return at + 1
    }
  }

  none
}

// Returns a frame with no body.
fn parse_head(bytes: [u8]) -> Frame fails Problem {
  claim if grammar.is_valid_head(bytes) { succeeds and says(bytes, result) }
  claim if succeeds and not bytes.has(0) { are_writable(result.headers) }

  text = bytes.utf8() else fail Problem.not_utf8
  lines = text.lines()
  [command, .., _blank] = lines else panic("a head ends with a blank line")
  header_lines = lines[1..lines.size - 1]
  if header_lines.size > max_headers { fail Problem.too_many_headers }

  var headers = Map<Text, Text>()
  prove if grammar.is_valid_head(bytes) {
    command == grammar.command_of(bytes) and header_lines == grammar.header_lines(bytes)
  }

  for at, line in header_lines {
    invariant if grammar.is_valid_head(bytes) {
      every name: Text {
        headers.get(name) == grammar.first_value(grammar.header_lines(bytes)[..at], command, name)
      }
    }

    prove bytes.has(0) or not line.has(0)
    (raw_name, some(raw_value)) = line.cut(':') else fail Problem.bad_header
    if raw_name.is_empty() { fail Problem.bad_header }
    name = if has_escapes(command) { unescape(raw_name) } else { copy raw_name }
    value = if has_escapes(command) { unescape(raw_value) } else { copy raw_value }
    if not headers.has(name) { headers[name] = value }  // Of repeated headers, the first counts.
  }

  Frame { command, headers }
}

// The frames that open a connection have no escapes, so that STOMP 1.0 can read them.
fn has_escapes(command: Str) -> Bool { command is not ("CONNECT" | "STOMP" | "CONNECTED") }

fn unescape(raw: Str) -> Text fails Problem {
  claim if grammar.unescaped(raw) is some(meant) { succeeds and result == meant } else { fails }
  claim if succeeds {
    (raw.has(0) or not result.has(0)) and (raw.size == 0 or result.size > 0)
  }

  var text = "", rest = raw
  while rest.cut('\\') is (plain, some(escape)) {
    invariant match grammar.unescaped(rest) {
      some(left) => grammar.unescaped(raw) == text.bytes + left
      none => grammar.unescaped(raw) is none
    }

    proof plain_text_stays(plain, rest.bytes[plain.size..])
    text.add(plain)
    text.add(match escape.get(0) {
      some('r') => "\r"
      some('n') => "\n"
      some('c') => ":"
      some('\\') => "\\"
      else => fail Problem.bad_escape
    })

    rest = escape[1..]
  }

  proof plain_text_stays(rest, [])
  text + rest
}

proof fn plain_text_stays(plain: [u8], rest: [u8]) {
  require not plain.has('\\')
  claim match grammar.unescaped(rest) {
    some(left) => grammar.unescaped(plain + rest) == plain + left
    none => grammar.unescaped(plain + rest) is none
  }

  if plain.size > 0 { plain_text_stays(plain[1..], rest) }
}

// Returns the size that content-length gives the body, or none if there's no such header.
fn declared_size(headers: Headers) -> Size? fails Problem {
  digits = try headers.get("content-length")
  if digits.is_empty() or not digits.bytes.all(byte => byte.is_digit()) { fail Problem.bad_length }
  if digits.to_int() is some(size) and 0 <= size <= max_body_size { return size }
  fail Problem.body_too_large
}

// Returns the size of the body that `input` begins with, or none if its NUL is still to come.
fn measure_body(input: [u8], declared: Size?) -> Int? fails Problem {
  if declared is some(size) {
    if (try input.get(size)) != 0 { fail Problem.missing_nul }
    return size
  }

  if input.first_items(max_body_size + 1).find(0) is some(size) { return size }
  if input.size > max_body_size { fail Problem.body_too_large }
  none
}

// Returns the bytes of a frame that has no body. CONNECTED's headers mustn't need escapes.
pub fn encode(command: Str, headers: [(Str, Str)]) -> List<u8> {
  var out = concat([command, "\n"])
  for (name, value) in headers { put_header(edit out, name, value) }
  out.extend("\n\0")
  out
}

pub fn put_header(edit out: List<u8>, name: Str, value: Str) {
  claim out == old out + grammar.lines_of([Header { name, value }])

  put_escaped(edit out, name)
  out.push(':')
  put_escaped(edit out, value)
  out.push('\n')
}

fn put_escaped(edit out: List<u8>, text: Str) {
  claim out == old out + grammar.escaped(text)

  for byte in text.bytes {
    match byte {
      '\r' => out.extend("\\r")
      '\n' => out.extend("\\n")
      ':' => out.extend("\\c")
      '\\' => out.extend("\\\\")
      else => out.push(byte)
    }
  }
}

// Ends a frame whose other headers are in `out`.
pub fn put_body(edit out: List<u8>, body: [u8]) {
  claim out == old out + "content-length:{body.size}\n\n".bytes + body + [0]

  out.extend("content-length:{body.size}\n\n")
  out.extend(body)
  out.push(0)
}
