// Ends clients' connections, to make room or because they've lost a durable subscription.
// room.stet says when room is needed, and this ranks the clients by what they hold.
part of hub

pub const min_weight_to_oust = 64 << 10

const standing_changed = tasks.Notify.new()

// for when any client is ousted, lets go of its messages or leaves
const departures_changed = tasks.Notify.new()

// To oust a client is to end its connection for one of these causes. It hears the ACKs that have
// arrived and lets go of its messages, but may finish the write that it has begun, so that its
// ERROR can follow.
table Cause | refusal: Refusal {
  room      | :holds_the_most
  takeover  | :taken_over               // Another client resumed its durable subscription.
  overflow  | :too_many_unacknowledged  // A marker took its durable subscription past the limit.
}

type Stage =
  | holding    // Its task has yet to let go of its messages.
  | finishing  // It has let go of all but those that are being written.
  | cut_off    // It has been ousted again, to make room, and has to give those up too.

type Standing = staying | ousted(Cause, Stage)

// What each client still holds of the messages that have left its inbox. It changes with each ACK,
// which is too often for a change to State.
shared port Taken = TakenWeights { set, all }
default Taken = TakenWeights {}

pub type Weights = Map<Int, Int>  // by client
type TakenWeights { by_client: Weights = Map() }

fn TakenWeights.set(edit self, client: Int, weight: Int) {
  if weight == 0 { @by_client.swap_remove(client) } else { @by_client[client] = weight }
}

fn TakenWeights.all(self) -> Weights { @by_client }

pub fn Member.set_taken_weight(self, weight: Int) { Taken.set(@client, weight) }

// What each client holds outside its inbox, which includes its durable subscriptions' markers.
pub fn taken_weights() -> Weights { Durables.with_held_weights(Taken.all()) }

// What a client holds: the messages that wait for it, and those that it has taken.
fn State.weight_of(self, client: Int, taken: Weights) -> Int {
  @clients.at(client).inbox.weight + (taken.get(client) else 0)
}

spec fn State.held_by(self, client: Int, taken: Weights) -> Int {
  found = @clients.get(client) else return 0
  found.inbox.weight + (taken.get(client) else 0)
}

pub fn client_weights() -> List<Int> {
  taken = taken_weights()
  shared_state.read(
    Hub,
    state => state.clients.keys().map(client => state.weight_of(client, taken)),
  )
}

fn State.heaviest(self, taken: Weights) -> Int? {
  claim if result is some(chosen) { @clients.has(chosen) and @held_by(chosen, taken) >= 64 << 10 }
  claim every other: Int {
    @held_by(other, taken)
      <= if result is some(chosen) { @held_by(chosen, taken) } else { (64 << 10) - 1 }
  }

  clients = @clients.keys()
  prove every client: Int { @clients.get(client) is none or clients.has(client) }
  var heaviest: Int? = none, most = min_weight_to_oust - 1
  for at, client in clients {
    // Nobody so far holds more than `most`.
    invariant every earlier in clients[..at] { @held_by(earlier, taken) <= most }
    invariant if heaviest is some(chosen) {
      @held_by(chosen, taken) == most and most >= min_weight_to_oust
    } else {
      most == min_weight_to_oust - 1
    }

    weight = @weight_of(client, taken)
    if weight > most {
      heaviest = client
      most = weight
    }
  }

  heaviest
}

pub fn has_client_to_oust() -> Bool {
  taken = taken_weights()
  shared_state.read(Hub, state => state.heaviest(taken) is not none)
}

// What an away subscription has to hold, to be dropped before any client is ousted.
fn State.weight_to_match(self, taken: Weights) -> Int {
  claim result >= 64 << 10 and every client: Int { @held_by(client, taken) <= result }
  claim result == if @heaviest(taken) is some(client) { @held_by(client, taken) } else { 64 << 10 }

  @heaviest(taken).map(client => @weight_of(client, taken)) else min_weight_to_oust
}

pub fn weight_to_match(taken: Weights) -> Int {
  shared_state.read(Hub, state => state.weight_to_match(taken))
}

// Returns the client that's ousted, or none if they all hold too little.
fn State.oust_heaviest(edit self, taken: Weights) -> Int? {
  claim if (old self).is_consistent() { @is_consistent() }
  claim result == (old self).heaviest(taken)
  claim if result is some(chosen) {
    @clients.get(chosen) is some(now) and now.standing is not :staying and now.inbox.is_closed
  }

  // Nobody else is ended, or loses a message.
  claim every other: Int {
    result == other
      or (@keeps_inbox(old self, other)
        and @clients.get(other)?.standing == (old @clients).get(other)?.standing)
  }

  heaviest = try @heaviest(taken)
  edit client = @clients.at_to_edit(heaviest)
  client.standing = match client.standing {
    :staying => :ousted(:room, :holding)
    :ousted(cause, _) => :ousted(cause, :cut_off)
  }

  client.inbox.close()
  heaviest
}

// Returns false if every client holds too little.
pub fn oust_heaviest(taken: Weights) -> Bool {
  ousted = shared_state.change(Hub, (state, tx) => {
    chosen = state.oust_heaviest(taken)
    if chosen is some(client) { wake_ousted(edit tx, client) }
    chosen
  })

  ousted is not none
}

fn State.oust_for_loss(edit self, loser: Int, cause: Cause) {
  claim if (old self).is_consistent() { @is_consistent() }
  claim @clients.get(loser) is some(now)
    and now.standing == :ousted(cause, :holding)
    and now.inbox.is_closed
  claim every other: Int {
    other == loser or identical(@clients.get(other), (old @clients).get(other))
  }

  edit client = @clients.at_to_edit(loser)
  client.standing = :ousted(cause, :holding)
  client.inbox.close()
}

fn oust_for_loss(client: Int, cause: Cause) {
  shared_state.change(Hub, (state, tx) => {
    state.oust_for_loss(client, cause)
    wake_ousted(edit tx, client)
  })
}

fn wake_ousted(edit tx: Tx, client: Int) {
  tx.wake_all(inbox_changed.derive(client))
  tx.wake_all(standing_changed.derive(client))
  tx.wake_all(departures_changed)
}

// Whether a client that was ousted, for any cause, has yet to free what it's been asked to.
pub fn is_anyone_letting_go() -> Bool {
  shared_state.read(
    Hub,
    state => state.clients.any((_, client) => client.standing is :ousted(_, :holding | :cut_off)),
  )
}

// Waits for each ousted client's task to run, and never for its socket. It ends early if this
// client is ousted too, and returns false if the wait is canceled.
pub fn Member.wait_for_the_ousted(self) -> Bool {
  departures_changed.wait_until(() => not @is_staying() or not is_anyone_letting_go())
}

fn Member.standing(self) -> Standing {
  shared_state.read(Hub, state => state.clients.at(@client).standing)
}

pub fn Member.standing_changed(self) -> tasks.Notify { standing_changed.derive(@client) }

pub fn Member.is_staying(self) -> Bool { @standing() is :staying }

pub fn Member.check_staying(self) {
  if @standing() is :ousted(cause, _) { fail cause.refusal }
}

pub fn Member.is_ousted_for_room(self) -> Bool { @standing() is :ousted(:room, _) }

pub fn Member.is_cut_off(self) -> Bool { @standing() is :ousted(_, :cut_off) }

// Records that an ousted client now holds only what it's writing, which counts for `weight`.
pub fn Member.finish(self, weight: Int) {
  Durables.send_away(@client)
  @set_taken_weight(weight)
  shared_state.change(Hub, (state, tx) => {
    edit client = state.clients.at_to_edit(@client)
    if client.standing is :ousted(cause, :holding) { client.standing = :ousted(cause, :finishing) }
    tx.wake_all(departures_changed)
  })
}
