test "nothing is kept once a studio's last player has left" {
  var state = State { settings: Settings { seed: none, time_limit: 1m } }, tx = Tx.for_test()
  seats = ["ann", "bob"].map(name => Seat { studio: "main", name })
  for seat in seats { state.join(edit tx, seat) }
  for seat in seats { state.leave(edit tx, seat) }
  expect state.studios.is_empty() and state.outboxes.is_empty()
}

test "an outbox that overflows ends with a goodbye, and takes no more" {
  var outbox = Outbox {}
  outbox.add("x".repeat(max_outbox_size))
  expect not outbox.is_last
  outbox.add("one\n")
  outbox.add("two\n")
  expect outbox.is_last and outbox.text.ends_with("xYou fell too far behind. Goodbye.\n")
}

test "computers and their contest go with the last person" {
  var state = State { settings: Settings { seed: none, time_limit: 1m } }, tx = Tx.for_test()
  seat = Seat { studio: "main", name: "ann" }
  state.join(edit tx, seat)
  actions: List<Action> = [
    :invite(:sunny),
    :invite(:careful),
    :start,
    :forecast([1, 2, 3, 4]),
    :keep,
    :next,
  ]
  for action in actions[..each(1..=6)] { state.act(edit tx, seat, action) }
  state.leave(edit tx, seat)
  expect state.studios.is_empty() and state.outboxes.is_empty()
}
