// What a client's frames ask for, and the frames that answer them.
import ./frame { Frame, Malformed }

const version = "1.2"

pub type Request = connect | disconnect

// The reasons for an ERROR frame. Each one ends the connection.
pub type Refusal =
  | malformed(Malformed)
  | unknown_command
  | unsupported_version
  | no_transactions
  | unexpected_body
  | not_connected
  | already_connected
  | timed_out
  | broker_full
  | shutting_down

fn Refusal.message(self) -> Text {
  match self {
    :malformed(malformed) => malformed.problem.message
    :unknown_command => "unknown command"
    :unsupported_version => "only STOMP {version} is supported"
    :no_transactions => "transactions aren't supported"
    :unexpected_body => "only SEND may have a body"
    :not_connected => "the first frame must be CONNECT"
    :already_connected => "already connected"
    :timed_out => "timed out waiting for a frame"
    :broker_full => "the broker is full"
    :shutting_down => "the broker is shutting down"
  }
}

pub fn parse_request(received: Frame) -> Request fails Refusal {
  request: Request = match received.command {
    "CONNECT" | "STOMP" => if accepts_version(received) {
      :connect
    } else {
      fail Refusal.unsupported_version
    }
    "DISCONNECT" => :disconnect
    "BEGIN" | "COMMIT" | "ABORT" => fail Refusal.no_transactions
    else => fail Refusal.unknown_command
  }

  if not received.body.is_empty() { fail Refusal.unexpected_body }
  request
}

// A client that sends no accept-version speaks only STOMP 1.0.
fn accepts_version(received: Frame) -> Bool {
  versions = received.headers.get("accept-version") else return false
  versions.split(',').any(offered => offered.trim() == version)
}

pub fn connected_frame() -> List<u8> {
  frame.encode("CONNECTED", [("version", version), ("heart-beat", "0,0")])
}

pub fn receipt_frame(receipt: Str) -> List<u8> {
  frame.encode("RECEIPT", [("receipt-id", receipt)])
}

// `receipt` is the receipt header of the frame that's refused.
pub fn error_frame(refusal: Refusal, receipt: Text? = none) -> List<u8> {
  message = refusal.message()
  var headers: List<(Str, Str)> = [("message", message)]
  if refusal is :unsupported_version { headers.push(("version", version)) }
  if receipt is some(id) { headers.push(("receipt-id", id)) }
  frame.encode("ERROR", headers)
}
