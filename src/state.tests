test "nothing is kept once a studio's last player has left" {
  var state = State { settings: Settings { seed: none, time_limit: 1m } }, tx = Tx.for_test()
  passes = ["ann", "bob"].map(name => state.join(edit tx, Seat { studio: "main", name }))
  for pass in passes { state.leave(edit tx, pass) }
  expect state.studios.is_empty() and state.holders.is_empty() and state.outboxes.is_empty()
}

test "an outbox that overflows ends with a goodbye, and takes no more" {
  var outbox = Outbox {}
  outbox.add("x".repeat(max_outbox_size))
  expect not outbox.is_last
  outbox.add("one\n")
  outbox.add("two\n")
  expect outbox.is_last and outbox.text.ends_with("xYou fell too far behind. Goodbye.\n")
}

test "computers and their contest go with the last person" {
  var state = State { settings: Settings { seed: none, time_limit: 1m } }, tx = Tx.for_test()
  pass = state.join(edit tx, Seat { studio: "main", name: "ann" })
  actions: List<Action> = [
    :invite(:sunny),
    :invite(:careful),
    :start,
    :forecast([1, 2, 3, 4]),
    :keep,
    :next,
  ]
  for action in actions[..each(1..=6)] { state.act(edit tx, pass, action) }
  state.leave(edit tx, pass)
  expect state.studios.is_empty() and state.holders.is_empty() and state.outboxes.is_empty()
}

test "a quiet player's seat is free at once, and their connection can't touch its next holder" {
  var state = State { settings: Settings { seed: none, time_limit: 1m } }, tx = Tx.for_test()
  seat = Seat { studio: "main", name: "mal" }
  first = state.join(edit tx, seat)
  for action in [Action.invite(:sunny), :invite(:sunny), :start] {
    state.act(edit tx, first, action)
  }

  for _ in 0..3 {
    _ = tasks.sleep(1m)
    state.enforce_deadline(edit tx, "main")
  }

  expect state.studios.is_empty() and state.holders.is_empty()
  second = state.join(edit tx, seat)
  expect state.act(edit tx, first, :invite(:sunny)) fails command.Refusal { .. }
  last = state.take_outbox(first)
  expect last.is_last and last.text.ends_with("\nYou were quiet for too long. Goodbye.\n")
  state.leave(edit tx, first)

  state.act(edit tx, second, :look)
  news = state.take_outbox(second)
  expect not news.is_last and news.text.lines().size == 4 and news.text.count("studio: mal.") == 2
}
