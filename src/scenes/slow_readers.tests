// Players who read slowly or not at all, and the floods that could leave them behind.
import tasks
import server/scenarios { checkpoint, close, wait, write_bytes, write_bytes_until }
import ./helpers {
  join, make_news, play_as, receive, send, send_until, start_flood, warning, with_server,
}

with scenarios

// The network holds 64 KB for a player who isn't reading, and their outbox holds as much again.
test "a player who falls behind gets all of the news when they catch up" {
  with_server(() => {
    _ = join("ann")
    news = make_news(450)
    expect 100_000 < news.size < 128 << 10
    expect receive("ann") == news
    expect send("ann", "look").starts_with("In the studio: ann.")
  })
}

test "a player whose outbox overflows is told so, disconnected, and loses their seat" {
  with_server(() => {
    _ = join("ann")
    news = make_news(1000)
    last = write_bytes("ann", "", 1s)
    heard = last.bytes().utf8_lossy()
    goodbye = "\nYou fell too far behind. Goodbye.\n"
    expect last.is_closed() and heard.ends_with(goodbye)
    expect news.starts_with(heard.trim_suffix(goodbye))
    expect send("twin", "join ann").contains("ann walks in. In the studio: ann.")
  })
}

test "a player who reads nothing for a minute while the server waits to send loses their seat" {
  with_server(() => {
    _ = join("ann")
    _ = make_news(500)
    wait(50s)
    expect send("twin", "join ann").ends_with("already has that name.\n")
    wait(15s)
    expect send("twin", "join ann").starts_with("ann walks in. In the studio: ann.")
  })
}

test "a burst of invitations and dismissals doesn't overflow the outbox of someone who's reading" {
  with_server(() => {
    _ = join("ann")
    _ = join("bob")
    burst = "invite\ndismiss careful-1\n".repeat(400)
    heard = tasks.map([("ann", ""), ("bob", burst[..])], ((name, lines)) => {
      write_bytes(name, lines, 20s).bytes().utf8_lossy()
    })

    expect heard.all(text => text.size > 64 << 10 and text.count("careful-1 has left.") == 400)
  })
}

// What a flooder sends after each `join`, and how many times they connect.
table Flood | lines: Str                              | repeats: Int | visits: Int {
  computers | "invite stubborn\ndismiss stubborn-1\n" | 300          | 1
  quits     | "quit\n"                                | 1            | 300
  crowding  | "invite stubborn\n"                     | 4            | 50
  chatter   | "look\nwhy\nrules\ndance\n"             | 20           | 1
}

fn Flood.run(self, name: Str) {
  for _ in 0..@visits {
    typed = "join {name}\n{@lines.repeat(@repeats)}help\n"
    _ = write_bytes_until(name, typed, 5m, reply => reply.bytes().ends_with(" leave\n"))
    close(name)
  }
}

test "whatever others send, a player who reads 10 KB a second and makes his moves keeps his seat" {
  set_time_limit(120s)
  floods = [each(Flood.all), each(Flood.all)]
  flooders = each(2, 4)
  with_server(time_limit: "2s", () => {
    _ = join("bob")
    (heard, _) = tasks.all(
      () => play_as("bob", reads_slowly: true),
      () => {
        tasks.each_index(flooders, i => floods[i % 2].run("flooder0000{i}"))

        // The contest's news comes behind the flood's, and its clock doesn't wait.
        _ = send_until("mal", "join mal\ninvite\nstart\nquit\n", "Goodbye.")
      },
    )

    // He has heard every coming and going, so they add up to his last roll call.
    (before, after) = heard.cut_text("mal starts the contest.")
    seated = before.lines().last_where(line => line.contains("In the studio")) else ""
    expect before.count(" walks in.") - before.count(" has left.") == seated.count(",")
    expect (after else "").contains("\nIn the studio: bob, ") and not heard.contains(warning)
  })
}

fn send_timed(connection: Str, line: Str) -> (Text, Int) {
  began = checkpoint().at
  reply = send(connection, line)
  (reply, checkpoint().at - began)
}

test "fifty comings and fifty goings work at once, and again a few seconds after a flood" {
  with_server(() => {
    _ = join("ann")
    _ = join("bob")
    _ = receive("ann")
    pair = "invite\ndismiss careful-1\n"
    (_, usual_ms) = send_timed("bob", "look")
    for _ in 0..2 {
      (heard, ms) = send_timed("bob", pair.repeat(50))
      expect ms < usual_ms + 20  // Each one that was slowed would add 20 ms.
      expect heard.count("careful-1 walks in.") == 50 and heard.count("careful-1 has left.") == 50
      expect receive("ann") == heard

      _ = send_until("bob", "{pair.repeat(200)}help\n", "join NAME")
      _ = receive("ann")
      wait(3s)
    }
  })
}

test "a flood keeps nobody else waiting" {
  with_server(() => {
    start_flood()
    _ = receive("cy")
    (heard, ms) = send_timed("cy", "join cy\n{"look\n".repeat(50)}quit")
    expect heard.contains("cy walks in.") and heard.ends_with("Goodbye.\n") and ms < 200
  })
}
