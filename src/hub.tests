test "nothing is kept for clients that have left" {
  var state = State {}, tx = Tx.for_test()
  clients = [state.join(), state.join()]
  for client in clients {
    state.subscribe(Subscriber { client, key: 1 }, "/roaster/1")
    state.subscribe(Subscriber { client, key: 2 }, "/roaster/1")
  }

  state.leave(clients[0])
  state.leave(clients[0])
  state.publish(edit tx, "/roaster/1", Message("m", Map(), "charge"))
  state.publish(edit tx, "/roaster/2", Message("n", Map(), "charge"))
  expect state.clients.at(clients[1]).inbox.count() == 2

  state.leave(clients[1])
  expect state.clients.is_empty() and state.routes.is_empty()
}
