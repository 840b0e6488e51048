fn frame_in(input: [u8]) -> Frame { (decode(input) else panic("the frame isn't whole")).frame }

fn problem_in(input: [u8]) -> Problem? {
  _ = decode(input) catch malformed { return malformed.problem }
  none
}

test "a frame ends at its NUL" {
  expect decode("SEND\na:1\n\nhello\n\n\0SEND") == Decoded {
    frame: Frame { command: "SEND", headers: Map.of_pairs([("a", "1")]), body: "hello\n\n".bytes },
    size: 18,
  }
}

test "headers aren't trimmed, and the first of a name counts" {
  headers = frame_in("SEND\r\n a : 1 \r\nb:\nb:2\nat:12:30\n\r\n\0").headers
  expect headers == Map.of_pairs([(" a ", " 1 "), ("b", ""), ("at", "12:30")])
}

expect padding_size("\n\r\n\nSEND\n") == 4
expect padding_size("\n\r") == 1

expect problem_in("SEND\na:1\n\0") == :unfinished_head
expect problem_in("SEND\n:1\n\n\0") == :bad_header
expect problem_in(concat(["SEND\na:", [255], "\n\n\0"])) == :not_utf8

test "each limit can be reached, and not passed" {
  expect frame_in("SEND\na:{"x".repeat(16_384 - 9)}\n\n\0").headers.size == 1
  expect problem_in("SEND\na:{"x".repeat(16_384 - 8)}\n\n") == :head_too_large
  expect frame_in("SEND\n{"a:1\n".repeat(128)}\n\0").headers.size == 1
  expect problem_in("SEND\n{"a:1\n".repeat(129)}\n") == :too_many_headers
  expect frame_in("SEND\n\n{"x".repeat(1 << 20)}\0").body.size == 1 << 20
  expect problem_in("SEND\n\n{"x".repeat((1 << 20) + 1)}") == :body_too_large
}

test "no input makes the decoder panic" (pieces: List<u8>) {
  words = ["SEND", "\n", "\r", "\0", ":", "\\", "c", "content-length:", "1", "é"]
  _ = problem_in(pieces.map(piece => words[Int(piece) % words.size]).join(""))
}

test "with content-length, a NUL is part of the body" {
  expect frame_in("SEND\ncontent-length:4\n\n\0a\n\0\0").body == "\0a\n\0"
  expect frame_in("SEND\ncontent-length:0\ncontent-length:1\n\n\0\0").body == ""
  expect decode("SEND\ncontent-length:1\n\n\0") is none
}

test "content-length has to be the body's size" {
  expect problem_in("SEND\ncontent-length:{each("", "-1", "+1", " 1", "1x")}\n\n") == :bad_length
  expect problem_in("SEND\ncontent-length:1\n\nab\0") == :missing_nul
  expect problem_in("SEND\ncontent-length:1048576\n\n") is none
  too_large = each("1048577", "99999999999999999999999")
  expect problem_in("SEND\ncontent-length:{too_large}\n\n") == :body_too_large
}

test "escapes are undone, except in CONNECT" {
  expect frame_in("SEND\na\\cb:\\r\\n\\\\n\n\n\0").headers == Map.of_pairs([("a:b", "\r\n\\n")])
  expect frame_in("CONNECT\npasscode:a\\t\n\n\0").headers["passcode"] == "a\\t"
  expect problem_in("SEND\na:{each("\\t", "b\\", "\\é")}\n\n\0") == :bad_escape
}

test "a frame that's written reads back the same, and only once it's whole" (
  name: Text,
  value: Text,
  body: List<u8>,
  following: List<u8>,
) {
  expect_round_trip(name, value, body, following)
}

test "escapes count toward the size of a head" {
  expect_round_trip("a", ":".repeat(each(8_176, 8_177)), "b", "")
}

fn expect_round_trip(name: Str, value: Str, body: [u8], following: [u8]) {
  // The decoder refuses a head with a NUL, so the broker never has one to write.
  header = ("x-{name.replace("\0", ":")}", value.replace("\0", "\\"))
  var wire = concat(["MESSAGE\n"])
  put_header(edit wire, header.0, header.1)
  put_body(edit wire, body)
  if wire.size - body.size - 1 > 16_384 {
    expect problem_in(wire + following) == :head_too_large
    return
  }

  headers = Map.of_pairs([header, ("content-length", "{body.size}")])
  whole = Decoded { frame: Frame { command: "MESSAGE", headers, body }, size: wire.size }
  expect decode(wire + following) == whole
  for size in 0..wire.size { expect decode(wire[..size]) is none }
}

type Line =
  | plain
  | receipt(Text)
  | unreadable_receipt(is_utf8: Bool)
  | bad_escape
  | no_colon
  | no_name
  | not_utf8
  | bad_length
  | too_many

type Ending = blank_line | nul | too_large
type Lines = List<Line> where it.size <= 8

fn Line.bytes(self) -> List<u8> {
  match self {
    :plain => concat(["receipts:receipt:x\n"])
    :receipt(id) => {
      var line = List<u8>()
      put_header(edit line, "receipt", id.replace("\0", "").first_bytes(100))
      line
    }
    :unreadable_receipt(true) => concat(["receipt:a\\tb\n"])
    :unreadable_receipt(false) => concat(["receipt:caf", [0xE9], "\n"])
    :bad_escape => concat(["note:a\\tb\n"])
    :no_colon => concat(["receipt\n"])
    :no_name => concat([":receipt\n"])
    :not_utf8 => concat(["note:caf", [0xE9], "\n"])
    :bad_length => concat(["content-length:x\n"])
    :too_many => concat(["a:1\n".repeat(129)])
  }
}

test "whatever is wrong with a frame, its refusal has its first receipt if that can be read" (
  lines: Lines,
  ending: Ending,
  has_crlf: Bool,
) {
  last = match ending {
    :blank_line => "content-length:0\n\nreceipt:body\n\0"
    :nul => "receipt:unfinished\0\nreceipt:next\n\n\0"
    :too_large => "receipt:{"x".repeat(16_384)}\n\n\0"
  }

  wire = concat(["SEND\n", lines.flat_map(line => line.bytes()), last])
  first = lines.first_where(line => line is :receipt(_) | :unreadable_receipt(_))
  expected: Text? = if first is some(:receipt(id)) {
    id.replace("\0", "").first_bytes(100)
  } else {
    none
  }

  _ = decode(if has_crlf { wire.replace("\n", "\r\n") } else { wire }) catch malformed {
    expect malformed.receipt == expected
    return
  }

  panic("each ending is refused")
}
