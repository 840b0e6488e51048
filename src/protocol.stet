// What a client's frames ask for, and the frames that answer them.
import ./frame { Decoded, Frame, Problem }

const version = "1.2"
const max_durable_name_size = 255

pub type AckMode = auto | client | client_individual

// What a client says of a message that it was given.
pub type Answer = ack | nack

// Names one delivery on a connection: its subscription's key, and its number on that subscription.
pub data AckId { key: Int, number: Int }

pub fn AckId.header(self) -> Text { "{@key}-{@number}" }

pub type Request =
  | connect
  | disconnect
  | send(destination: Text)
  | subscribe(id: Text, destination: Text, mode: AckMode, durable: Text?, wants_latest: Bool)
  | unsubscribe(id: Text)
  | ack(AckId)
  | nack(AckId)

// The reasons for an ERROR frame. Each one ends the connection.
pub type Refusal =
  | malformed(Problem)
  | unknown_command
  | unsupported_version
  | no_transactions
  | unexpected_body
  | missing_header(Text)
  | not_connected
  | already_connected
  | duplicate_subscription
  | unknown_subscription
  | too_many_subscriptions
  | bad_durable_name
  | durable_needs_acks
  | durable_needs_receipt
  | durable_in_use
  | durable_differs
  | too_many_durables
  | taken_over
  | unknown_ack_mode
  | bad_latest
  | unknown_ack
  | too_many_unacknowledged
  | too_far_behind
  | timed_out
  | broker_full
  | holds_the_most
  | shutting_down

fn Refusal.message(self) -> Text {
  match self {
    :malformed(problem) => problem.message
    :unknown_command => "unknown command"
    :unsupported_version => "only STOMP {version} is supported"
    :no_transactions => "transactions aren't supported"
    :unexpected_body => "only SEND may have a body"
    :missing_header(name) => "the {name} header is missing or empty"
    :not_connected => "the first frame must be CONNECT"
    :already_connected => "already connected"
    :duplicate_subscription => "that subscription id is in use"
    :unknown_subscription => "no subscription has that id"
    :too_many_subscriptions => "too many subscriptions"
    :bad_durable_name => "a durable name must be 1 to {max_durable_name_size} bytes"
    :durable_needs_acks => "a durable subscription needs acknowledgments"
    :durable_needs_receipt => "a durable subscription needs a receipt"
    :durable_in_use => "that durable name is in use"
    :durable_differs => "that durable name has another destination or mode"
    :too_many_durables => "too many durable subscriptions"
    :taken_over => "another connection took over a durable subscription"
    :unknown_ack_mode => "ack must be auto, client or client-individual"
    :bad_latest => "latest must be true or false"
    :unknown_ack => "no message was sent with that ack id"
    :too_many_unacknowledged => "too many messages are unacknowledged"
    :too_far_behind => "too many messages are waiting to be read"
    :timed_out => "timed out waiting for a frame"
    :broker_full => "the broker is full"
    :holds_the_most => "the broker is full, and this connection holds the most"
    :shutting_down => "the broker is shutting down"
  }
}

// A refusal, with the receipt header of the frame that it's for.
pub data Refused { refusal: Refusal, receipt: Text? = none }

pub fn refused_frame(received: Frame, refusal: Refusal) -> Refused {
  Refused { refusal, receipt: received.headers.get("receipt") }
}

// Reads the frame that `input` begins with, or returns none if only part of it has arrived.
pub fn read_frame(input: [u8]) -> Decoded? fails Refused {
  frame.decode(input) catch malformed {
    fail Refused { refusal: :malformed(malformed.problem), receipt: malformed.receipt }
  }
}

pub fn parse_request(received: Frame) -> Request fails Refusal {
  // A subscription has the id, destination, mode and durable name that its frame asks for, and it
  // wants the latest marker just if the frame says so.
  claim if succeeds and received.command == "SUBSCRIBE" {
    result is :subscribe(id, destination, mode, durable, wants_latest)
      and (received.headers.get("latest") else "false")
        == (if wants_latest { "true" } else { "false" })
      and received.headers.get("durable") == durable
      and received.headers.get("id") == id
      and received.headers.get("destination") == destination
      and (mode is :client) == (received.headers.get("ack") == "client")
      and (mode is :client_individual) == (received.headers.get("ack") == "client-individual")
  }

  claim if succeeds and received.command == "SEND" {
    result is :send(destination) and received.headers.get("destination") == destination
  }

  // An ACK or a NACK is for the message whose ack header it quotes.
  claim if succeeds and received.command == "ACK" {
    result is :ack(id) and received.headers.get("id") == id.header()
  }

  claim if succeeds and received.command == "NACK" {
    result is :nack(id) and received.headers.get("id") == id.header()
  }

  // No other frame is taken for one, so no other frame acknowledges or rejects a message.
  claim if succeeds and result is :ack(_) { received.command == "ACK" }
  claim if succeeds and result is :nack(_) { received.command == "NACK" }

  // ahead.stet relies on this to tell a request from a RECEIPT.
  claim if succeeds { not received.command.starts_with("RECEIPT") }

  claim if succeeds and received.command == "UNSUBSCRIBE" {
    result is :unsubscribe(id) and received.headers.get("id") == id
  }

  request: Request = match received.command {
    "CONNECT" | "STOMP" => if accepts_version(received) {
      :connect
    } else {
      fail Refusal.unsupported_version
    }
    "DISCONNECT" => :disconnect
    "SEND" => :send(required(received, "destination"))
    "SUBSCRIBE" => :subscribe(
      required(received, "id"),
      required(received, "destination"),
      ack_mode(received),
      received.headers.get("durable"),
      asks_for_latest(received),
    )
    "UNSUBSCRIBE" => :unsubscribe(required(received, "id"))
    "ACK" => :ack(ack_id(received))
    "NACK" => :nack(ack_id(received))
    "BEGIN" | "COMMIT" | "ABORT" => fail Refusal.no_transactions
    else => fail Refusal.unknown_command
  }

  if request is not :send(_) and not received.body.is_empty() { fail Refusal.unexpected_body }
  if received.headers.has("transaction") { fail Refusal.no_transactions }
  request
}

// The checks of a durable SUBSCRIBE that need only its frame. They come after the check of its id.
pub fn check_durable(name: Str, mode: AckMode, has_receipt: Bool) fails Refusal {
  if not 1 <= name.size <= max_durable_name_size { fail Refusal.bad_durable_name }
  if mode is :auto { fail Refusal.durable_needs_acks }
  if not has_receipt { fail Refusal.durable_needs_receipt }
}

fn required(received: Frame, name: Str) -> Text fails Refusal {
  if received.headers.get(name) is some(value) and not value.is_empty() { return value }
  fail Refusal.missing_header(name)
}

fn ack_mode(received: Frame) -> AckMode fails Refusal {
  match received.headers.get("ack") else "auto" {
    "auto" => :auto
    "client" => :client
    "client-individual" => :client_individual
    else => fail Refusal.unknown_ack_mode
  }
}

fn asks_for_latest(received: Frame) -> Bool fails Refusal {
  match received.headers.get("latest") else "false" {
    "true" => true
    "false" => false
    else => fail Refusal.bad_latest
  }
}

fn ack_id(received: Frame) -> AckId fails Refusal {
  parse_ack_id(required(received, "id")) else fail Refusal.unknown_ack
}

fn parse_ack_id(header: Str) -> AckId? {
  (key, number) = header.cut('-')
  ack = AckId { key: try key.to_int(), number: try (try number).to_int() }
  if ack.header() == header { ack } else { none }
}

// Each ack id that the broker gives is read back as itself, so no two are written alike.
pub proof fn ack_ids_read_back(ack: AckId) {
  require ack.key >= 1, ack.number >= 1
  claim parse_ack_id(ack.header()) == ack
}

// A client that sends no accept-version speaks only STOMP 1.0.
fn accepts_version(received: Frame) -> Bool {
  versions = received.headers.get("accept-version") else return false
  versions.split(',').any(offered => offered.trim() == version)
}

pub fn connected_frame() -> List<u8> {
  frame.encode("CONNECTED", [("version", version), ("heart-beat", "0,0")])
}

pub fn receipt_frame(receipt: Str) -> List<u8> {
  frame.encode("RECEIPT", [("receipt-id", receipt)])
}

pub fn durable_receipt_frame(receipt: Str, is_resumed: Bool) -> List<u8> {
  frame.encode("RECEIPT", [("receipt-id", receipt), ("resumed", "{is_resumed}")])
}

pub fn error_frame(refused: Refused) -> List<u8> {
  message = refused.refusal.message()
  var headers: List<(Str, Str)> = [("message", message)]
  if refused.refusal is :unsupported_version { headers.push(("version", version)) }
  if refused.receipt is some(id) { headers.push(("receipt-id", id)) }
  frame.encode("ERROR", headers)
}
