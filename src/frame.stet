// STOMP 1.2 frames, and their bytes on the wire. A frame is a head (the command line, the header
// lines and a blank line), then a body, then a NUL.

pub const max_head_size = 16 << 10
pub const max_headers = 128
pub const max_body_size = 1 << 20

pub type Headers = Map<Text, Text>
pub data Frame { command: Text, headers: Headers = Map(), body: List<u8> = [] }

// A frame, and the number of bytes that it took up.
pub data Decoded { frame: Frame, size: Int }

pub table Problem  | message: Str {
  head_too_large   | "the headers are too large"
  too_many_headers | "there are too many headers"
  unfinished_head  | "the frame ends before its blank line"
  not_utf8         | "the headers aren't UTF-8"
  bad_header       | "a header needs a name and a colon"
  body_too_large   | "the body is too large"
}

// `receipt` is the frame's receipt header, if its head could be read.
pub data Malformed { problem: Problem, receipt: Text? = none }

// Returns the size of the blank lines that `input` begins with, which may come between frames.
pub fn padding_size(input: [u8]) -> Int {
  var size = 0
  loop {
    if input[size..].starts_with("\n") {
      size += 1
    } else if input[size..].starts_with("\r\n") {
      size += 2
    } else {
      return size
    }
  }
}

// Reads the frame that `input` begins with, or returns none if only part of it has arrived.
pub fn decode(input: [u8]) -> Decoded? fails Malformed {
  head_size = try measure_head(input)
  head = parse_head(input[..head_size])
  body_size = try (measure_body(input[head_size..]) catch problem {
    fail Malformed { problem, receipt: head.headers.get("receipt") }
  })

  end = head_size + body_size
  Decoded { frame: Frame { ..head, body: input[head_size..end] }, size: end + 1 }
}

// Returns the size of the head, with its blank line, or none if more of it is still to come.
fn measure_head(input: [u8]) -> Int? fails Malformed {
  for at, byte in input {
    if at >= max_head_size { fail Malformed { problem: :head_too_large } }
    if byte == 0 { fail Malformed { problem: :unfinished_head } }
    if byte == '\n' and (input[..at].ends_with("\n") or input[..at].ends_with("\n\r")) {
      return at + 1
    }
  }

  none
}

// Returns a frame with no body.
fn parse_head(bytes: [u8]) -> Frame fails Malformed {
  text = bytes.utf8() else fail Malformed { problem: :not_utf8 }
  lines = text.lines()
  [command, .., _blank] = lines else panic("a head ends with a blank line")
  header_lines = lines[1..lines.size - 1]
  if header_lines.size > max_headers { fail Malformed { problem: :too_many_headers } }

  var headers = Map<Text, Text>()
  for line in header_lines {
    (name, some(value)) = line.cut(':') else fail Malformed { problem: :bad_header }
    if name.is_empty() { fail Malformed { problem: :bad_header } }
    if not headers.has(name) { headers[name] = value }  // Of repeated headers, the first counts.
  }

  Frame { command, headers }
}

// Returns the size of the body that `input` begins with, or none if its NUL is still to come.
fn measure_body(input: [u8]) -> Int? fails Problem {
  if input.first_items(max_body_size + 1).find(0) is some(size) { return size }
  if input.size > max_body_size { fail Problem.body_too_large }
  none
}

pub fn encode(frame: Frame) -> List<u8> {
  var out = concat([frame.command, "\n"])
  for name, value in frame.headers { out.extend("{name}:{value}\n") }
  out.push('\n')
  out.extend(frame.body)
  out.push(0)
  out
}
