// A message that counts for exactly 1 MiB, so that a test can fill a limit to the byte. Its headers
// and its NUL are 38 bytes, and each message counts for 256 more.
pub fn mebibyte_message() -> Message {
  Message("m", Map(), List.filled((1 << 20) - 38 - 256, u8(0)))
}

expect mebibyte_message().weight() == 1 << 20
