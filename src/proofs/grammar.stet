// The proof that a head which is written by the grammar's rules is valid, and says what was meant.
part of grammar

pub proof fn written_head_is_valid(head: [u8], headers: [Header]) {
  require head == "MESSAGE\n".bytes + lines_of(headers) + ['\n']
  require every header in headers { is_writable(header) }
  require head.size <= 16 << 10, headers.size <= 128
  claim is_valid_head(head) and command_of(head) == "MESSAGE"
  claim every name: Text { header_of(head, name) == first_named(headers, name) }

  spec lines = headers.map(header => line_of(header))
  lines_read_back(headers)
  prove head.line_list() == ["MESSAGE".bytes] + lines + [[]]
  prove every header in headers { header_on(line_of(header), "MESSAGE") == header } by {
    header_reads_back(header)
  }

  prove every name: Text {
    first_value(lines, "MESSAGE", name) == first_named(headers, name)
  } by {
    first_values_agree(headers, lines, name)
  }

  lines_are_plain(headers)
  blank_line_ends_head("MESSAGE\n".bytes + lines_of(headers))
}

// Whether `text` is whole lines of UTF-8, with no CR, no NUL and no blank line.
spec fn are_plain_lines(text: [u8]) -> Bool {
  is_utf8(text) and (text.size == 0 or text[text.size - 1] == '\n') and every at, byte in text {
    byte != 0 and byte != '\r' and (byte != '\n' or (at > 0 and text[at - 1] != '\n'))
  }
}

proof fn blank_line_ends_head(text: [u8]) {
  require are_plain_lines(text), text.size > 0
  claim is_head(text + ['\n'], text.size + 1)
    and is_utf8(text + ['\n'])
    and not (text + ['\n']).has(0)
}

proof fn lines_are_plain(headers: [Header]) {
  require every header in headers { is_writable(header) }
  claim are_plain_lines(lines_of(headers))

  if headers.size > 0 {
    lines_are_plain(headers[1..])
    first_line_splits_off(headers)
    header_reads_back(headers[0])
  }
}

proof fn lines_read_back(headers: [Header]) {
  require every header in headers { is_writable(header) }
  claim (lines_of(headers) + ['\n']).line_list() == headers.map(header => line_of(header)) + [[]]

  if headers.size > 0 {
    lines_read_back(headers[1..])
    first_line_splits_off(headers)
    header_reads_back(headers[0])
  }
}

proof fn first_line_splits_off(headers: [Header]) {
  require headers.size > 0
  claim lines_of(headers) == line_of(headers[0]) + ['\n'] + lines_of(headers[1..])
}

pub proof fn absent_name_has_no_value(headers: [Header], name: [u8]) {
  require every header in headers { header.name != name }
  claim first_named(headers, name) is none

  if headers.size > 0 { absent_name_has_no_value(headers[..headers.size - 1], name) }
}

proof fn first_values_agree(headers: [Header], lines: [List<u8>], name: [u8]) {
  require lines.size == headers.size,
    every at, line in lines { header_on(line, "MESSAGE") == headers[at] }
  claim first_value(lines, "MESSAGE", name) == first_named(headers, name)

  if headers.size > 0 {
    first_values_agree(headers[..headers.size - 1], lines[..lines.size - 1], name)
  }
}

proof fn header_reads_back(header: Header) {
  require is_writable(header)
  claim header_on(line_of(header), "MESSAGE") == header
  claim is_utf8(line_of(header)) and line_of(header).size > 0
  claim every byte in line_of(header) { byte != 0 and byte != '\r' and byte != '\n' }

  escapes_read_back(header.name)
  escapes_read_back(header.value)

  // Each side of the colon is UTF-8, so the line is.
  escaped_is_utf8(header.name)
  escaped_is_utf8(header.value)
}

proof fn escapes_read_back(text: [u8]) {
  claim unescaped(escaped(text)) == text and escaped(text).size >= text.size
  claim every byte in escaped(text) {
    byte != '\r' and byte != '\n' and byte != ':' and (byte != 0 or text.has(0))
  }

  if text.size > 0 {
    escapes_read_back(text[1..])
    escaped_splits(text, 0)
  }
}

proof fn escaped_splits(text: [u8], at: Int) {
  require 0 <= at < text.size
  claim escaped(text) == escaped(text[..at]) + escape_of(text[at]) + escaped(text[at + 1..])
}

// Only ASCII is escaped, so the text between escapes is whole characters.
proof fn escaped_is_utf8(text: [u8]) {
  require is_utf8(text)
  claim is_utf8(escaped(text))
  decreases text.size

  if text.find_where(byte => byte is '\r' | '\n' | ':' | '\\') is some(at) {
    // The text is split at its first escape, and each side is shorter.
    escaped_splits(text, at)
    escaped_is_utf8(text[..at])
    escaped_is_utf8(text[at + 1..])
    utf8_join(escaped(text[..at]), escape_of(text[at]))
  }
}

pub proof fn nothing_is_escaped(text: [u8]) {
  require every byte in text { byte is not ('\r' | '\n' | ':' | '\\') }
  claim escaped(text) == text

  if text.size > 0 { nothing_is_escaped(text[1..]) }
}
