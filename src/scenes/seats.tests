// Taking a seat under a name, and giving it up.
import server/scenarios { close, wait, write_bytes }
import ./helpers { is_refused, join, receive, send, with_server }

with scenarios

test "the rules can be read without a seat" {
  with_server(() => {
    rules = send("visitor", "rules")
    expect rules.contains("THE MAP has four towns")
    expect rules.contains("LEARNED THE MOST goes to whoever beat their own map")
    expect rules.contains("Miss three and you lose your seat.")
  })
}

test "players hear who comes and goes in their own studio" {
  with_server(() => {
    expect receive("ann").starts_with("THE VANISHING FORECASTER\n")
    expect join("ann").starts_with("ann walks in. In the studio: ann.")
    expect send("other", "join ann upstairs").contains("In the studio: ann.")
    _ = join("bob")
    expect receive("ann").starts_with("bob walks in. In the studio: ann, bob.")

    goodbye = write_bytes("bob", "quit\r\n", 1s)
    expect goodbye.bytes() == "Goodbye.\n" and goodbye.is_closed()
    expect receive("ann").starts_with("bob has left. In the studio: ann.")
    expect receive("other") == ""
  })
}

test "a name is held until its connection ends" {
  with_server(() => {
    _ = join("ann")
    expect send("ann", "join bob") == "Sorry: You already have a seat.\n"
    expect send("twin", "join ANN").ends_with("already has that name.\n")
    close("ann")
    wait(1s)
    expect send("twin", "join ann").starts_with("ann walks in. In the studio: ann.")
  })
}

test "a person can't be called nobody, though a studio can" {
  with_server(() => {
    _ = receive("visitor")
    expect is_refused("visitor", "join nobody") and is_refused("visitor", "join NoBody upstairs")
    expect send("visitor", "join nobody1 nobody")
      .starts_with("nobody1 walks in. In the studio: nobody1.\n")
    expect send("ann", "join ann {each("main", "upstairs")}").contains("In the studio: ann.\n")
  })
}
