// What a valid STOMP 1.2 frame is, and what it says. Only claims use this, and it shares nothing
// with the code in frame.stet. The limits are those in README.md.
part proofs/grammar

// Whether the byte at `at` is the line feed of a blank line.
pub spec fn ends_blank_line(input: [u8], at: Int) -> Bool {
  1 <= at < input.size
    and input[at] == '\n'
    and (input[at - 1] == '\n' or (at >= 2 and input[at - 1] == '\r' and input[at - 2] == '\n'))
}

// Whether the first blank line ends after exactly `size` bytes.
pub spec fn is_head(input: [u8], size: Int) -> Bool {
  ends_blank_line(input, size - 1) and every at in 0..size - 1 { not ends_blank_line(input, at) }
}

// The text that `raw` stands for, or none if it has an undefined escape.
pub spec fn unescaped(raw: [u8]) -> [u8]? {
  if raw.size == 0 { return some([]) }
  if raw[0] != '\\' { return [raw[0]] + try unescaped(raw[1..]) }
  byte: u8 = match try raw.get(1) {
    'r' => '\r'
    'n' => '\n'
    'c' => ':'
    '\\' => '\\'
    else => return none
  }

  [byte] + try unescaped(raw[2..])
}

pub spec data Header { name: List<u8>, value: List<u8> }

// The header on a line of a frame that has this command, or none if the line isn't one.
pub spec fn header_on(line: [u8], command: [u8]) -> Header? {
  (name, some(value)) = line.cut(':') else return none
  if name.size == 0 { return none }
  if command == "CONNECT" or command == "STOMP" or command == "CONNECTED" {
    return Header { name, value }
  }

  Header { name: try unescaped(name), value: try unescaped(value) }
}

// The value on the first of `lines` that has this name.
pub spec fn first_value(lines: [List<u8>], command: [u8], name: [u8]) -> [u8]? {
  last = try lines.last()
  if first_value(lines[..lines.size - 1], command, name) is some(value) { return value }
  if header_on(last, command) is some(header) and header.name == name { header.value } else { none }
}

pub spec fn command_of(head: [u8]) -> [u8] { head.line_list().first() else [] }

// The lines between the command and the blank line.
pub spec fn header_lines(head: [u8]) -> [List<u8>] {
  lines = head.line_list()
  if lines.size < 2 { [] } else { lines[1..lines.size - 1] }
}

pub spec fn header_of(head: [u8], name: [u8]) -> [u8]? {
  first_value(header_lines(head), command_of(head), name)
}

pub spec fn is_valid_head(head: [u8]) -> Bool {
  is_head(head, head.size)
    and head.size <= 16 << 10
    and 'A' <= head[0] <= 'Z'
    and not head.has(0)
    and is_utf8(head)
    and header_lines(head).size <= 128
    and every line in header_lines(head) { header_on(line, command_of(head)) is not none }
}

// Whether `input` begins with a valid frame that has this head and this body.
pub spec fn begins_with_frame(input: [u8], head: [u8], body: [u8]) -> Bool {
  input.starts_with(head + body + [0])
    and is_valid_head(head)
    and body.size <= 1 << 20
    and match header_of(head, "content-length") {
      some(digits) =>
        (every digit in digits { '0' <= digit <= '9' }) and parsed_int(digits) == body.size
      none => not body.has(0)
    }
}

pub spec fn escape_of(byte: u8) -> List<u8> {
  match byte {
    '\r' => ['\\', 'r']
    '\n' => ['\\', 'n']
    ':' => ['\\', 'c']
    '\\' => ['\\', '\\']
    else => [byte]
  }
}

pub spec fn escaped(text: [u8]) -> [u8] { text.flat_map(byte => escape_of(byte)) }

pub spec fn line_of(header: Header) -> [u8] { escaped(header.name) + [':'] + escaped(header.value) }

// The header lines that a writer gives these headers.
pub spec fn lines_of(headers: [Header]) -> [u8] {
  headers.flat_map(header => line_of(header) + ['\n'])
}

// Whether a frame can carry this header. NUL has no escape.
pub spec fn is_writable(header: Header) -> Bool {
  header.name.size > 0
    and is_utf8(header.name)
    and is_utf8(header.value)
    and not header.name.has(0)
    and not header.value.has(0)
}

// The value of the first of `headers` that has this name.
pub spec fn first_named(headers: [Header], name: [u8]) -> [u8]? {
  last = try headers.last()
  if first_named(headers[..headers.size - 1], name) is some(value) { return value }
  if last.name == name { last.value } else { none }
}
