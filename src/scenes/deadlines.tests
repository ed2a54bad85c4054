// The time for each step, and what happens to those who miss steps or go quiet.
import tasks
import server/scenarios { checkpoint, wait, write_bytes, write_bytes_until }
import /src/main
import ./helpers {
  can_start, cast, join, join_and_type, play_as, quiet_goodbye, receive, send, send_at_once,
  send_until, start_contest, warning, with_server,
}

with scenarios

test "each step ends at its own deadline, and no sooner" {
  with_server(() => {
    _ = start_contest()
    wait(170s)
    expect send("ann", "forecast 10 20 30 40").starts_with("ann (red) says")
    wait(178s)
    expect receive("ann") == ""
    wait(3s)
    expect receive("ann") == "Time's up.\nDead air: bob gives no forecast.\ncy is on air.\n"
    expect send("bob", "forecast 1 2 3 4").ends_with("Sorry: Not now. cy is on air.\n")

    _ = send("cy", "forecast 50 50 50 50")
    expect send("bob", "keep").contains("Sorry: You announced nothing to keep.")
    _ = send("cy", "revise 1 2 3 4")
    wait(181s)
    results = receive("ann")
    expect results.contains("ann (red)                10>10    20>20    30>30    40>40")
    expect results.contains("bob (green)                  -        -        -        -        0")
    expect results.contains("cy (blue)                 50>1     50>2     50>3     50>4")

    wait(181s)
    expect receive("ann").starts_with("Time's up.\n\n=== ROUND 2 OF 3 ===")
  })
}

test "--time-limit sets the time for a turn, for the revisions and for the results" {
  seconds = each(2, 90, 300)
  limit = Duration.from_seconds(seconds)
  with_server(seed: none, time_limit: "{seconds}s", () => {
    for name in cast { _ = join(name) }
    expect send("ann", "start").ends_with("[{seconds}s]\n")
    for next_step in ["bob is on air", "cy is on air", "IN PRIVATE", "THE STORMS MOVE", "ROUND 2"] {
      began = checkpoint().at
      heard = write_bytes_until("ann", "", limit * 2, reply => reply.bytes().contains(next_step))
      expect heard.bytes().starts_with("Time's up.\n") and heard.bytes().contains(next_step)

      // The server looks for overdue studios once a second, and a reply takes a moment to settle.
      expect -200 <= checkpoint().at - began - limit.ms() <= 1000
    }
  })
}

test "a time limit of under a second is refused" {
  scenarios.run(main.main, autostart: false, () => {
    ran = scenarios.run_command("--listen 127.0.0.1:8090 --time-limit {each("0s", "999ms")}")
    expect ran.exit_code == 2 and ran.stderr.contains("has to be at least a second")
  })
}

test "studios whose time is up at once all go on at once" {
  with_server(() => {
    for studio in 0..5 {
      for name in cast { _ = send("{name}{studio}", "join {name} s{studio}") }
    }

    _ = simulate(only: [], () => tasks.map_index(5, studio => send("ann{studio}", "start")))
    wait(181s)
    heard = tasks.map_index(5, studio => receive("ann{studio}"))
    expect heard.all(text => text.starts_with("Time's up.\nDead air: ann"))
  })
}

test "a quiet visitor is dropped, and a quiet player isn't" {
  with_server(() => {
    _ = receive("visitor")
    _ = join("ann")
    wait(11m)
    expect receive("visitor") == "You were quiet for too long. Goodbye.\n"
    expect send("ann", "help").starts_with("join NAME")
  })
}

test "a player who goes quiet partway through a line loses their seat after ten minutes" {
  with_server(() => {
    _ = join("ann")
    _ = join("bob")
    _ = write_bytes("ann", "hel".pad_end(each(3, 256, 257, 512, 513)), 200ms)
    wait(590s)
    expect receive("bob") == ""
    wait(20s)
    expect receive("bob").starts_with("ann has left.")
  })
}

test "a stranger who makes no move is waited for three times, and then loses his seat" {
  with_server(time_limit: "2s", () => {
    _ = send("ann", "join ann{"\ninvite".repeat(5)}")
    _ = send("mal", "join mal\nstart")
    (anns, mals) = tasks.all(
      () => play_as("ann"),
      () => {
        var heard = ""
        for _ in 0..60 {
          reply = write_bytes_until("mal", "look\nwhy a\ndance\n", 1s, _ => false)
          heard.add(reply.bytes().utf8_lossy())
          if reply.is_closed() { break }
        }

        heard
      },
    )

    expect anns.count("Time's up.") == 3
    expect not anns.contains(warning) and not anns.contains(quiet_goodbye)
    steps = anns.split_text("Time's up.\n").list()
    expect steps[1].starts_with("Dead air: mal") and steps[2].starts_with("\n=== THE STORMS MOVE")
    expect steps[3].starts_with("\n=== ROUND 2") and steps[3].contains("\nmal has left.\n")
    expect anns.contains("\n6. mal                       0\n")
    expect anns.ends_with(
      "In the studio: ann, careful-1, careful-2, careful-3, careful-4.\n{can_start}"
    )

    expect mals.split_text("Time's up.\n").map(step => step.count(warning)) == [0, 0, 1, 0]
    expect mals.contains("=== ROUND 2") and mals.ends_with(quiet_goodbye)
  })
}

test "someone who goes quiet among computers frees the studio after three steps" {
  with_server(time_limit: "2s", () => {
    last = write_bytes_until("mal", "join mal\n{"invite\n".repeat(5)}start\n", 1m, _ => false)
    heard = last.bytes().utf8_lossy()
    expect heard.count("Time's up.") == 3 and heard.ends_with(quiet_goodbye) and last.is_closed()
    expect join("ann").contains("ann walks in. In the studio: ann.\n")
  })
}

test "two who lose their seats together leave in speaking order, and don't hear of each other" {
  with_server(time_limit: "3s", () => {
    _ = start_contest()
    _ = send("ann", "forecast 1 2 3 4")
    (anns, others) = tasks.all(
      () => play_as("ann"),
      () => tasks.map(cast[1..], name => play_as(name, max_moves: 0)),
    )

    for heard in others {
      expect heard.count("Time's up.") == 4 and heard.ends_with(quiet_goodbye)
      expect not heard.contains("has left.")
    }

    expect anns.contains("""
      Order: bob (green), cy (blue), ann (red).

      bob is on air.
      bob has left.
      Dead air: bob gives no forecast.
      cy is on air.
      cy has left.
      Dead air: cy gives no forecast.
      YOUR TURN.
      """)
  })
}

test "a third miss costs the seat even if it ends the contest, and the goodbye comes last" {
  with_server(time_limit: "3s", () => {
    moves = "forecast 1 2 3 4\nkeep"
    join_and_type("ann", ["invite", "invite", "start", moves, "next", moves])
    steps = play_as("ann", max_moves: 0).split_text("Time's up.\n").list()
    expect steps.map(step => step.count(warning)) == [0, 0, 1, 0]
    expect steps[3].starts_with("\n=== THE STORMS MOVE") and steps[3].contains("FINAL STANDINGS")
    roll_call = "In the studio: ann, careful-1, careful-2.\n{can_start}"
    expect steps[3].ends_with(roll_call + quiet_goodbye)
    expect join("bob").contains("bob walks in. In the studio: bob.\n")
  })
}

test "a move that's refused doesn't clear a miss" {
  with_server(time_limit: "3s", () => {
    _ = send_until("ann", "join ann\ninvite\ninvite\nstart\n", "Time's up.")
    expect send("ann", "keep")
      == "Sorry: You announced nothing to keep. IN PRIVATE: Type 'revise A C D E'. [3s]\n"
    expect send_until("ann", "", "Time's up.").ends_with(warning)
  })
}

test "a move or a new contest wipes out the misses, and nobody is warned once it's over" {
  with_server(time_limit: "2s", () => {
    for typed in ["join ann\ninvite\ninvite\nstart\n", "next\n"] {
      heard = send_until("ann", typed, "THE STORMS MOVE")
      expect heard.count(warning) == 1 and heard.ends_with(warning)
    }

    last = send_until("ann", "next\n", "FINAL STANDINGS")
    expect last.count("Time's up.") == 2
      and not last.contains(warning)
      and last.ends_with(can_start)
    expect send_until("ann", "start\n", "Time's up.").ends_with("careful-2 has locked in.\n")
    expect send("ann", "revise 1 2 3 4").starts_with("Locked:")
  })
}

type MoveCount = Int where 0 <= it <= 11

test "whenever others go quiet, each costs me three time limits at most, and I keep my seat" (
  moves: [MoveCount; 3],
) {
  quiet_count = each(1..=3)
  with_server(time_limit: "2s", () => {
    _ = send("ann", "join ann{"\ninvite".repeat(3 - quiet_count)}")
    for i in 0..quiet_count { _ = join("p{i}") }
    _ = write_bytes("p0", "start\n", 0s)
    (heard, _) = tasks.all(
      () => play_as("ann"),
      () => tasks.map_index(quiet_count, i => play_as("p{i}", max_moves: moves[i])),
    )
    expect heard.count("Time's up.") <= 3 * quiet_count and not heard.contains(warning)
  })
}

test "a quiet player who isn't reading loses his seat just as soon, and can't unseat his namesake" {
  with_server(time_limit: "2s", () => {
    _ = send("mal", "join mal\ninvite\ninvite\nstart")
    _ = send_at_once([("mal", "rules\n".repeat(200) + "quit")])
    wait(9s)
    expect send("twin", "join mal").contains("mal walks in. In the studio: mal.\n")

    last = write_bytes("mal", "", 1s)
    expect last.is_closed() and last.bytes().ends_with(quiet_goodbye)
    expect send("twin", "look").starts_with("In the studio: mal.\n")
  })
}
