// These tests run the real main on a simulated network and clock.
import tasks
import server/scenarios { checkpoint, close, send_sigterm, wait, write_bytes }

with scenarios

fn with_server(scenario: fn()) {
  scenarios.run(main, settings: ["--listen", "127.0.0.1:8090"], scenario)
}

// Sends a line on the named connection, which stays open, and returns what arrives.
fn send(connection: Str, line: Str) -> Text {
  write_bytes(connection, "{line}\n", 200ms).bytes().utf8_lossy()
}

fn receive(connection: Str) -> Text { write_bytes(connection, "", 200ms).bytes().utf8_lossy() }

fn join(name: Str) -> Text { send(name, "join {name}") }

test "players hear who comes and goes in their own studio" {
  with_server(() => {
    expect receive("ann").starts_with("THE VANISHING FORECASTER\n")
    expect join("ann").starts_with("ann walks in. In the studio: ann.")
    expect send("other", "join ann upstairs").contains("In the studio: ann.")
    _ = join("bob")
    expect receive("ann").starts_with("bob walks in. In the studio: ann, bob.")

    goodbye = write_bytes("bob", "quit\r\n", 1s)
    expect goodbye.bytes() == "Goodbye.\n" and goodbye.is_closed()
    expect receive("ann").starts_with("bob has left. In the studio: ann.")
    expect receive("other") == ""
  })
}

test "a name is held until its connection ends" {
  with_server(() => {
    _ = join("ann")
    expect send("ann", "join bob") == "Sorry: You already have a seat.\n"
    expect send("twin", "join ANN").ends_with("already has that name.\n")
    close("ann")
    wait(1s)
    expect send("twin", "join ann").starts_with("ann walks in. In the studio: ann.")
  })
}

test "of eight who join at once, six get a seat" {
  with_server(() => {
    replies = simulate(only: [], () => tasks.map_index(8, i => join("p{i}")))
    expect replies.count(reply => reply.contains("walks in")) == 6
    expect replies.count(reply => reply.contains("That studio is full.")) == 2
  })
}

test "a typo, a blank line or a long line doesn't cost a player their seat" {
  with_server(() => {
    _ = join("ann")
    expect send("ann", "hlep").starts_with("Sorry: That isn't a command.")
    expect send("ann", " ") == ""
    expect send("ann", "x".repeat(5000)) == "Sorry: That line is too long.\n"
    expect send("ann", "help").starts_with("join NAME")
  })
}

test "a quiet visitor is dropped, and a quiet player isn't" {
  with_server(() => {
    _ = receive("visitor")
    _ = join("ann")
    wait(11m)
    expect receive("visitor") == "You were quiet for too long. Goodbye.\n"
    expect send("ann", "help").starts_with("join NAME")
  })
}

test "a shutdown says goodbye, and doesn't wait for the players" {
  with_server(() => {
    _ = join("ann")
    since = checkpoint()
    send_sigterm()
    expect since.exit_codes() == [0]
    expect checkpoint().at - since.at < 1000
    expect receive("ann") == "The server is shutting down. Goodbye.\n"
  })
}
