// Draws mixes of frames, and compares what the broker does with the plain model in model.tests.
import server/scenarios
import /src/frame { Frame }
import /src/main { with_broker }
import /src/model { Client, Id, Mode, Model, Name, Topic }
import ./helpers { connect, error, exchange, expect_last_reply, marker, reconnect, taken_over }

with scenarios

table Wish | header: Str {
  unstated | ""
  declined | "\nlatest:false"
  latest   | "\nlatest:true"
}

// ACK and NACK choose among the messages that the connection was given, settled or not.
type Action =
  | subscribe(Id, Topic, Mode, Wish)
  | subscribe_durably(Id, Name, Wish)
  | unsubscribe(Id)
  | send(Topic)
  | ack(u8)
  | nack(u8)
  | leave(Exit)

// `stray_ack` chooses among the messages that any other connection was given, open or closed.
type Exit = disconnect | drop | refused_send | stray_ack(u8)
type Steps = List<(Client, Action)> where it.size <= 40

// Takes each step in the model and in the broker. One client's steps in a row go in one write, so
// the broker meets them while messages are still waiting for that client.
type Trial {
  model: Model = Model {},
  writer: Client = :display,
  stalls: Bool,  // whether each write's frames arrive while the broker waits to write
  unsent: List<Text> = [],
  resumed: List<Text> = [],  // the `resumed` headers that the unsent frames' receipts should have
  is_taking_over: Bool = false,  // whether they take a durable subscription from the other client
  checked: Size = 0,  // how many of the model's messages have been compared
  acks: Map<Int, Text> = Map(),  // by place in the model, for connections that are still open
  past_acks: List<Text> = [],  // for connections that have closed
  message_ids: Map<Int, Text> = Map(),  // by marker
}

// The client sends itself more than its socket holds, which has to be written before its next
// frame.
const stall: Text = "SUBSCRIBE\nid:stall\ndestination:/stall\n\n\0"
  + marker("/stall", ".".repeat(70_000))
  + "UNSUBSCRIBE\nid:stall\n\n\0"

fn body_of(marker: Int) -> Text { "\0\n\n{marker}\0" }

fn Trial.queue(edit self, command: Str, headers: Str, body: Str = "") {
  @unsent.push("{command}\nreceipt:{@unsent.size}\n{headers}\n\n{body}\0")
}

fn Trial.step(edit self, client: Client, action: Action) {
  if client != @writer { @compare() }
  @writer = client
  match action {
    :subscribe(id, topic, mode, wish) => {
      @step(client, :unsubscribe(id))
      @model.subscribe(client, id, topic, mode)
      if wish is :latest { @model.give_latest() }
      @queue("SUBSCRIBE", "id:{id.name}\ndestination:/{topic.name}\nack:{mode.header}{wish.header}")
    }
    :subscribe_durably(id, name, wish) => if @model.holder_of(name) != client {
      @step(client, :unsubscribe(id))
      @subscribe_durably(id, name, wish)
    }
    :unsubscribe(id) => if @model.has(client, id) {
      @model.unsubscribe(client, id)
      @queue("UNSUBSCRIBE", "id:{id.name}")
    }
    :send(topic) => {
      body = body_of(@model.send(topic))
      @queue("SEND", "destination:/{topic.name}\ncontent-length:{body.size}", body)
    }
    :ack(choice) | :nack(choice) => {
      @compare()
      places = @acks.keys().filter(at => @model.given[at].to.client == client).sorted()
      if places.is_empty() { return }
      @answer(places[places.size - 1 - Int(choice) % places.size], action is :nack(_))
    }
    :leave(exit) => @reconnect(exit)
  }
}

fn Trial.subscribe_durably(edit self, id: Id, name: Name, wish: Wish) {
  if @model.holder_of(name) is not none {
    @compare()
    @is_taking_over = true
  }

  is_resumed = @model.subscribe_durably(@writer, id, name)
  if wish is :latest and not is_resumed { @model.give_latest() }
  @resumed.push("{is_resumed}")
  terms = "durable:{name.name}\ndestination:/{name.topic.name}\nack:{name.mode.header}"
  @queue("SUBSCRIBE", "id:{id.name}\n{terms}{wish.header}")
}

// Moves the ack ids of this client's connection to `past_acks`.
fn Trial.retire_acks(edit self, client: Client) {
  @past_acks.extend(@acks.filter((at, _) => @model.given[at].to.client == client).values())
  @acks.retain((at, _) => @model.given[at].to.client != client)
}

fn Trial.answer(edit self, at: Int, is_rejection: Bool) {
  @model.answer(at, is_rejection)
  @queue(if is_rejection { "NACK" } else { "ACK" }, "id:{@acks[at]}")
}

fn Trial.reconnect(edit self, exit: Exit) {
  if exit is :disconnect { @queue("DISCONNECT", "from:{@writer.name}") }
  @compare()
  if exit is :refused_send {
    refused = "SEND\ndestination:/a\ntransaction:t\n\n\0" + marker("/a", "late")
    expect_last_reply(@writer.name, refused, error("transactions aren't supported"))
  }

  strays = @past_acks + @acks.filter((at, _) => @model.given[at].to.client != @writer).values()
  if exit is :stray_ack(choice) and not strays.is_empty() {
    stray = "ACK\nid:{strays[Int(choice) % strays.size]}\n\n\0"
    expect_last_reply(@writer.name, stray, error("no message was sent with that ack id"))
  }

  @model.leave(@writer)
  @retire_acks(@writer)
  reconnect(@writer.name)
}

// Writes the unsent frames, and expects each client to get just what the model gave it.
fn Trial.compare(edit self) {
  for client in Client.all.sorted_by(each => each != @writer) {
    if client != @writer and @is_taking_over {
      expect_last_reply(client.name, "", error(taken_over))
      @retire_acks(client)
      reconnect(client.name)
    }

    written: List<Text> = if client == @writer { @unsent } else { [] }
    wire = if @stalls and not written.is_empty() {
      stall + written.join("")
    } else {
      written.join("")
    }

    frames = exchange(client.name, wire).filter(each => each.headers.get("subscription") != "stall")
    receipts = frames.filter_map(each => each.headers.get("receipt-id"))
    expect receipts == List.filled_by(written.size, number => "{number}")

    if client == @writer {
      expect frames.filter_map(each => each.headers.get("resumed")) == @resumed
    }

    places = List
      .filled_by(@model.given.size - @checked, offset => @checked + offset)
      .filter(at => @model.given[at].to.client == client)
    @compare_messages(frames.filter(each => each.command != "RECEIPT"), places)
  }

  @unsent.clear()
  @resumed.clear()
  @is_taking_over = false
  @checked = @model.given.size
}

// Each id's messages are in the model's order, and so are all the ordinary subscriptions' together.
fn Trial.compare_messages(edit self, messages: [Frame], take places: List<Int>) {
  expect messages.size == places.size
  var ordinary = List<Int>()
  for message in messages {
    next = places.find_where(at => @model.given[at].to.id.name == message.headers["subscription"])
    at = places.remove(next else panic("the model has no such message"))
    expect message.body == body_of(@model.given[at].marker)
    @compare_headers(message.headers, at)
    if @model.given[at].to.name is none { ordinary.push(at) }
  }

  expect ordinary.is_sorted()
}

fn Trial.compare_headers(edit self, headers: frame.Headers, at: Int) {
  given = copy @model.given[at]
  expect headers["destination"] == "/{given.to.topic.name}"
  expect headers.has("redelivered") == (given.attempt > 1 or given.was_seen)
  expect headers.has("ack") == (given.to.mode != :auto)
  if headers.get("ack") is some(ack) {
    // An ack id names one message among all that the broker has sent, on any connection.
    expect not @past_acks.has(ack) and not @acks.values().has(ack)
    @acks[at] = ack
  }

  id = headers["message-id"]
  @message_ids[given.marker] = @message_ids.get(given.marker) else id
  expect @message_ids.all((marker, known) => (known == id) == (marker == given.marker))
}

fn run_trial(steps: [(Client, Action)], stalls: Bool = false) {
  with_broker(() => {
    var trial = Trial { stalls }
    for client in Client.all { connect(client.name) }
    for (client, action) in steps { trial.step(client, action) }
    trial.compare()

    // Only a NACK shows whether a message is still pending, so each gets one, oldest first.
    places = trial.acks.keys().sorted()
    for client in Client.all {
      trial.writer = client
      for at in places {
        if trial.model.given[at].to.client == client { trial.answer(at, true) }
      }

      trial.compare()
    }
  })
}

test "a mix of frames from two clients agrees with a plain model" (steps: Steps) {
  opening: List<(Client, Action)> = [
    (:display, :subscribe(:x, :a, :cumulative, :unstated)),
    (:display, :subscribe(:y, :a, :cumulative, :unstated)),
    (:logger, :subscribe(:x, :a, :individual, :unstated)),
    (:logger, :send(:a)),
    (:logger, :send(:a)),
    (:logger, :send(:a)),
  ]
  run_trial(opening + steps)
}

test "a mix that begins with durable subscriptions and ends by resuming them agrees too" (
  steps: Steps,
) {
  both: List<(Client, Action)> = [
    (:logger, :subscribe_durably(:x, :log, :unstated)),
    (:logger, :subscribe_durably(:y, :audit, :unstated)),
  ]
  markers = List.filled(3, (Client.display, Action.send(:a)))
  restart: List<(Client, Action)> = [(:logger, :leave(:drop))]
  run_trial(both + markers + steps + restart + both)
}

test "a mix whose subscriptions begin with the latest marker agrees too" (steps: Steps) {
  late: List<(Client, Action)> = [
    (:display, :subscribe(:x, :a, :cumulative, :latest)),
    (:logger, :subscribe_durably(:x, :log, :latest)),
    (:logger, :subscribe_durably(:y, :audit, :latest)),
  ]
  markers = List.filled(2, (Client.display, Action.send(:a)))
  restart: List<(Client, Action)> = [(:logger, :leave(:drop))]
  run_trial(markers + late + steps + restart + late)
}

test "a mix whose frames are read ahead of their turn agrees too" (steps: Steps) {
  opening: List<(Client, Action)> = [
    (:logger, :subscribe_durably(:x, :log, :unstated)),
    (:logger, :subscribe(:y, :a, :cumulative, :unstated)),
    (:display, :send(:a)),
    (:display, :send(:a)),
  ]
  run_trial(opening + steps, stalls: true)
}
