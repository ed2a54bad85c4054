// The working behind a presenter's own odds: what `why` answers, to whom and when.
import tasks
import server/scenarios { checkpoint, wait, write_bytes_until }
import /src/sky { Color, Sky }
import /src/working
import ./helpers {
  announce_all, can_start, cast, is_refused, join, join_and_type, play_all_rounds, play_round,
  play_until_round, receive, send, start_contest, with_server,
}

with scenarios

test "a presenter can ask why out of turn, and nobody else is told" {
  with_server(() => {
    _ = start_contest()
    expect send("cy", "why ashby") == """
      Storms that can wet Ashby:
      R7, 3 north and 1 west: 47%
      G7, 2 north: 47%
      R5, 4 north: 33%
      Together they give 81%.

      """

    expect receive("ann") == "" and receive("bob") == ""
    expect send("ann", "forecast 1 2 3 4").starts_with("ann (red) says:")
  })
}

test "why takes a town's letter, and says when no storm can wet a town" {
  with_server(() => {
    _ = start_contest()
    expect send("cy", "WHY D") == """
      Storms that can wet Dover:
      R8, 2 north and 1 east: 36%
      G4, 4 north: 27%
      Together they give 53%.

      """

    for name in cast {
      expect send(name, "why corfe") == "The map shows no storm that can wet Corfe.\n"
    }
  })
}

test "why has the same last line for one storm as for several" {
  with_server(() => {
    _ = start_contest()
    play_until_round(3)
    expect send("bob", "why corfe") == """
      Storms that can wet Corfe:
      R9, 2 south and 1 west: 40%
      Together they give 40%.

      """

    expect send("ann", "why elgin") == """
      Storms that can wet Elgin:
      B7, 3 south and 1 west: 47%
      G5, 4 south and 1 east: 22%
      B6, 5 south and 2 east: 7%
      Together they give 61%.

      """
  })
}

test "why lists equal chances in the map's reading order, in a contest with computers" {
  with_server(() => {
    join_and_type("ann", ["invite"; 5])
    _ = send("ann", "start")
    for _ in 1..6 { _ = send("ann", "forecast 1 2 3 4\nkeep\nnext") }
    expect send("ann", "why c") == """
      Storms that can wet Corfe:
      O4, 3 east: 40%
      G9, 1 south and 2 east: 40%
      Together they give 64%.

      """
  })
}

// Red has R7 and R5 near Ashby, and ann's own odds there are 47% where the true odds are 81%.
test "why neither lists nor counts a storm in the asker's color, even with the results up" {
  with_server(() => {
    _ = start_contest()
    answer = "Storms that can wet Ashby:\nG7, 2 north: 47%\nTogether they give 47%.\n"
    expect send("ann", "why ashby") == answer
    _ = play_round(cast)
    expect receive("ann").contains("THE STORMS MOVE") and send("ann", "why ashby") == answer
  })
}

test "why gives the same answer after locking in, and while the results are up" {
  with_server(() => {
    _ = start_contest()
    play_until_round(2)
    answers = """
      Storms that can wet Ashby:
      G5, 4 north and 1 west: 22%
      R5, 2 north and 1 west: 22%
      Together they give 40%.
      Storms that can wet Corfe:
      R7, 4 north and 1 west: 31%
      G4, 4 north: 27%
      Together they give 49%.

      """

    expect send("cy", "why a\nwhy c") == answers
    _ = announce_all(["bob", "cy", "ann"])
    expect send("cy", "keep").starts_with("Locked:") and send("cy", "why a\nwhy c") == answers
    for name in ["ann", "bob"] { _ = send(name, "keep") }
    expect receive("cy").contains("THE STORMS MOVE") and send("cy", "why a\nwhy c") == answers
  })
}

test "why is refused without a seat, a contest or just one town" {
  with_server(() => {
    _ = receive("visitor")
    expect is_refused("visitor", "why ashby") and is_refused("visitor", "why")
    _ = join("ann")
    expect is_refused("ann", "why ashby") and is_refused("ann", "why")

    _ = send("ann", "invite\ninvite\nstart")
    expect is_refused("visitor", "why ashby")
    for line in ["why leeds", "why b", "why ash", "why a c"] { expect is_refused("ann", line) }

    for _ in 0..2 { _ = send("ann", "forecast 1 2 3 4\nkeep\nnext") }
    expect send("ann", "forecast 1 2 3 4\nkeep").contains("FINAL STANDINGS")
    _ = join("bob")
    expect is_refused("bob", "why ashby")
  })
}

// How many milliseconds ann's first turn lasts, if she types this once a second.
fn length_of_turn(line: Str) -> Int {
  var length = 0
  with_server(time_limit: "5s", () => {
    _ = start_contest()
    began = checkpoint().at
    _ = tasks.all(
      () => {
        heard = write_bytes_until("bob", "", 20s, reply => reply.bytes().contains("YOUR TURN"))
        expect heard.bytes().starts_with("Time's up.\nDead air: ann")
        length = checkpoint().at - began
      },
      () => for _ in 0..8 {
        _ = send("ann", line)
        wait(800ms)
      },
    )
  })

  length
}

test "asking why doesn't change when a turn's time runs out" {
  quiet = length_of_turn("")
  expect 4000 < quiet <= 6000

  // The simulated network's delay varies by a few milliseconds. The server ends turns only once a
  // second, so a real difference would be a thousand.
  expect (length_of_turn("why corfe") - quiet).abs() < 10
}

const bobs_last_corfe =
  "Storms that can wet Corfe:\nR9, 2 south and 1 west: 40%\nTogether they give 40%.\n"

test "why still answers for the last round once the contest is over" {
  with_server(() => {
    _ = start_contest()
    play_all_rounds()
    expect send("bob", "why corfe") == bobs_last_corfe
    expect send("ann", "why corfe") == "The map shows no storm that can wet Corfe.\n"
    for name in cast { expect receive(name) == "" }
    expect send("bob", "look") == "In the studio: ann, bob, cy.\n{can_start}"
  })
}

test "the last round's why is only for those who played it, and only until the next contest" {
  with_server(() => {
    _ = start_contest()
    play_all_rounds()
    _ = send("ann", "quit")
    expect send("bob", "start").contains("Sorry: Waiting for 1 more")
    _ = send("twin", "join ann")
    _ = send("bob", "invite")
    _ = receive("twin")
    expect send("bob", "why corfe") == bobs_last_corfe and is_refused("twin", "why corfe")

    _ = send("cy", "start")
    for i, name in ["bob", "cy", "twin"] {
      _ = receive(name)
      view = Sky(7, 1, Color.all[..4]).seen_by(Color.all[i])
      expect send(name, "why") == "{working.explain(view, none)}\n"
    }
  })
}

test "the help and the rules mention why" {
  with_server(() => {
    expect send("visitor", "help").contains("\nwhy [TOWN] ")
    expect send("visitor", "rules").contains("Type 'why TOWN'")
  })
}
