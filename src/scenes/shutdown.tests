// Stopping the server.
import server/scenarios { checkpoint, send_sigterm }
import ./helpers { join, receive, start_flood, with_server }

with scenarios

test "a shutdown says goodbye, and doesn't wait for the players" {
  with_server(() => {
    _ = join("ann")
    since = checkpoint()
    send_sigterm()
    expect since.exit_codes() == [0]
    expect checkpoint().at - since.at < 1000
    expect receive("ann") == "The server is shutting down. Goodbye.\n"
  })
}

test "a shutdown doesn't wait for a flood to end" {
  with_server(() => {
    start_flood()
    since = checkpoint()
    send_sigterm()
    expect since.exit_codes() == [0] and checkpoint().at - since.at < 1000
    for name in ["ann", "bob"] {
      expect receive(name).ends_with("The server is shutting down. Goodbye.\n")
    }
  })
}
