// Players and studios that act at the same time.
import tasks
import server/scenarios
import ./helpers {
  announce_all, cast, join, receive, send, send_at_once, start_contest, with_server,
}

with scenarios

test "of eight who join at once, six get a seat" {
  with_server(() => {
    replies = simulate(only: [], () => tasks.map_index(8, i => join("p{i}")))
    expect replies.count(reply => reply.contains("walks in")) == 6
    expect replies.count(reply => reply.contains("That studio is full.")) == 2
  })
}

test "of eight who join and invite at once, six get a seat, and no computer keeps one" {
  with_server(() => {
    replies = simulate(only: [], () => {
      tasks.map_index(8, i => send("p{i}", "join p{i}\ninvite\ninvite sunny"))
    })

    expect replies.count(reply => reply.contains("That studio is full.")) == 2
    seated = replies.find_where(reply => reply.contains("walks in")) else panic("nobody got in")
    roll_call = send("p{seated}", "look").lines().last_items(2).join("\n")
    expect roll_call.count(", ") == 5 and not roll_call.contains("-")
  })
}

test "a refusal doesn't tell me that it's my turn before I've heard the earlier forecast" {
  with_server(() => {
    _ = start_contest()
    heard = send_at_once([("ann", "forecast 1 2 3 4"), ("bob", "keep")])[1]
    expect heard.starts_with("ann (red) says:") and heard.contains("Sorry: Not now. YOUR TURN.")
  })
}

type Line = forecast | revise | keep | look | why | help | typo | too_long | quit

fn Line.typed(self) -> Text {
  match self {
    :forecast | :revise => "{@name} 1 2 3 4"
    :too_long => "x".repeat(300)
    else => @name
  }
}

// Plays this many turns, and returns what each of the cast is then sent, less the time that's left.
fn heard_after(turns: Int, play: fn() -> List<Text>) -> List<Text> {
  var heard = List<Text>()
  with_server(() => {
    _ = start_contest()
    for name in cast[..turns] { _ = send(name, "forecast 50 50 50 50") }
    for name in cast { _ = receive(name) }
    heard = play()
  })

  heard.map(text => text.lines().map(line => line.cut_text(". [").0).join("\n"))
}

fn send_one_by_one(lines: [(Str, Str)]) -> List<Text> {
  var replies = Map<Text, Text>()
  for (name, line) in lines { replies[name] = send(name, line) }
  cast.map(name => {
    reply = replies.get(name) else ""

    // Listening after a goodbye would open a new connection.
    if reply.ends_with("Goodbye.\n") { reply } else { reply + receive(name) }
  })
}

test "two who type at once are sent just what they would be if one had gone first" {
  turns = each(0..=3)
  (first, second) = (each(Line.all).typed(), each(Line.all).typed())
  lines = [("ann", first[..]), ("bob", second[..])]
  in_turn = [
    heard_after(turns, () => send_one_by_one(lines)),
    heard_after(turns, () => send_one_by_one(lines.reversed())),
  ]
  expect in_turn.has(heard_after(turns, () => send_at_once(lines)))
}

test "presenters who revise at once are each locked once, and the weather moves once" {
  with_server(() => {
    _ = start_contest()
    _ = announce_all(cast)
    replies = simulate(only: [], () => {
      tasks.map(cast, name => send(name, "revise 1 1 1 1\nrevise 2 2 2 2"))
    })

    for i, name in cast {
      heard = replies[i] + receive(name)
      expect heard.count("THE STORMS MOVE") == 1 and heard.count("Sorry: Not now.") == 1
      expect heard.count("50>1     50>1     50>1     50>1") == 3
    }
  })
}

test "two studios whose players have the same names play at once, and hear only their own" {
  with_server(() => {
    heard = simulate(only: [], () => {
      tasks.map([11, 22], chance => {
        var text = ""
        for line in ["join NAME s{chance}", "start", "forecast {chance} 0 0 0", "keep"] {
          for name in cast { text.add(send("{name}{chance}", line.replace("NAME", name))) }
        }

        text + receive("ann{chance}") + receive("bob{chance}")
      })
    })

    for (text, own, other) in [(heard[0], 11, 22), (heard[1], 22, 11)] {
      expect text.count("THE STORMS MOVE") == 3 and text.count("says: Ashby {own}%") == 9
      expect not text.contains("Ashby {other}%") and not text.contains("{other}>{other}")
    }
  })
}
