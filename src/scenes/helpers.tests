// Each test in this folder is a scene, which runs the real main on a simulated network and clock.
// There's a file for each subject, and these are the steps and words that they share.
import tasks
import server/scenarios { close, wait, write_bytes, write_bytes_until }
import /src/main

with scenarios

pub const cast: List<Text> = ["ann", "bob", "cy"]

pub const invite_hint = "Type 'invite' to add a computer presenter."
pub const can_start = "Anyone can type 'start' to begin.\n"
pub const warning = "Miss one more step and you'll lose your seat.\n"
pub const quiet_goodbye = "You were quiet for too long. Goodbye.\n"

// Runs the server for as long as the scenario lasts. A flag that's none is left out.
pub fn with_server(seed: u64? = 7, time_limit: Str? = none, scenario: fn()) {
  var flags = "--listen 127.0.0.1:8090"
  if seed is some(number) { flags.add(" --seed {number}") }
  if time_limit is some(limit) { flags.add(" --time-limit {limit}") }
  scenarios.run(main.main, settings: flags.words().list(), scenario)
}

// Sends a line on the named connection, which stays open, and returns what arrives.
pub fn send(connection: Str, line: Str) -> Text {
  write_bytes(connection, "{line}\n", 200ms).bytes().utf8_lossy()
}

// Sends these bytes, and returns all that arrives until this text does.
pub fn send_until(connection: Str, typed: Str, awaited: Str) -> Text {
  reply = write_bytes_until(connection, typed, 1m, so_far => so_far.bytes().contains(awaited))
  expect reply.bytes().contains(awaited)
  reply.bytes().utf8_lossy()
}

// Has the server find all of these lines waiting at once, and returns what each of the cast is
// sent.
pub fn send_at_once(lines: [(Str, Str)]) -> List<Text> {
  scenarios.main_host().pause(1s)
  for (name, line) in lines { expect send(name, line) == "" }
  wait(1s)
  cast.map(name => receive(name))
}

pub fn receive(connection: Str) -> Text { write_bytes(connection, "", 200ms).bytes().utf8_lossy() }

// Whether the line gets a refusal, and nothing else.
pub fn is_refused(connection: Str, line: Str) -> Bool {
  reply = send(connection, line)
  reply.starts_with("Sorry: ") and reply.count("\n") == 1
}

pub fn join(name: Str) -> Text { send(name, "join {name}") }

// Takes a seat and types each of these lines, none of which may be refused.
pub fn join_and_type(name: Str, lines: [Str]) {
  _ = join(name)
  for line in lines { expect not send(name, line).contains("Sorry") }
}

// Has visitors walk in on ann and leave again, and returns the news that this makes for her.
pub fn make_news(visits: Int) -> Text {
  var news = ""
  for visit in 0..visits {
    name = "visitor{visit.zero_pad(5)}"
    expect write_bytes(name, "join {name}\nquit\n", 1s).is_closed()
    close(name)
    news.add(
      "{name} walks in. In the studio: ann, {name}.\nWaiting for 1 more presenter. {invite_hint}\n"
    )
    news.add("{name} has left. In the studio: ann.\nWaiting for 2 more presenters. {invite_hint}\n")
  }

  news
}

// Has bob send minutes' worth of comings and goings, while ann isn't reading.
pub fn start_flood() {
  _ = join("ann")
  _ = send("bob", "join bob\n{"invite\ndismiss careful-1\n".repeat(2500)}")
  wait(1s)
}

// Returns what each of the cast is sent as the first round opens.
pub fn start_contest() -> List<Text> {
  for name in cast { _ = join(name) }
  for name in cast { _ = receive(name) }
  [send("ann", "start"), receive("bob"), receive("cy")]
}

// Takes everyone's turn in this order, and returns what each is sent last.
pub fn announce_all(order: [Text], chances: Str = "50 50 50 50") -> List<Text> {
  var heard = Map<Text, Text>()
  for name in order { heard[name] = send(name, "forecast {chances}") }
  order.map(name => "{heard.get(name) else ""}{receive(name)}")
}

// Plays a round in which everyone says 50%, and returns what the last in the order is sent.
pub fn play_round(order: [Text]) -> Text {
  expect announce_all(order).all(text => not text.contains("Sorry"))
  order.map(name => send(name, "keep")).last() else ""
}

// Plays on from the start of a contest until this round opens, and reads all of the cast's news.
pub fn play_until_round(number: Int) {
  for opener in 0..number - 1 {
    _ = play_round(cast[opener..] + cast[..opener])
    for name in cast { _ = send(name, "next") }
  }

  for name in cast { _ = receive(name) }
}

// Plays on from the start of a contest until it's over, and reads all of the cast's news.
pub fn play_all_rounds() {
  play_until_round(3)
  expect play_round(["cy", "ann", "bob"]).contains("FINAL STANDINGS")
  for name in ["cy", "ann"] { expect receive(name).contains("FINAL STANDINGS") }
}

// Makes each move as soon as its prompt has been read, and returns all that's sent up to the final
// standings. After `max_moves` the player only listens, and may get the goodbye instead. A slow
// reader takes in 10 KB a second.
pub fn play_as(name: Str, max_moves: Int? = none, reads_slowly: Bool = false) -> Text {
  // A long read would take in a whole flood at full speed.
  timeout = if reads_slowly { 10ms } else { 1m }
  var heard = "", news = ""
  while not news.contains("FINAL STANDINGS") {
    is_quiet = max_moves is some(limit) and moves_for(heard).count("\n") > limit
    reply = write_bytes(name, if is_quiet { "" } else { moves_for(news) }, timeout)
    news = reply.bytes().utf8_lossy()
    heard.add(news)
    if is_quiet and heard.ends_with(quiet_goodbye) { break }
    expect not reply.is_closed()
    if reads_slowly { _ = tasks.sleep(100us * news.size) } else { expect news != "" }
  }

  heard
}

// The moves that this text asks for.
fn moves_for(text: Str) -> Text {
  prompts = [
    ("YOUR TURN", "forecast 1 2 3 4"),
    ("IN PRIVATE", "revise 1 2 3 4"),
    ("Type 'next'", "next"),
  ]
  moves = text.lines().filter_map(line => {
    prompts.first_where(prompt => line.starts_with(prompt.0)).map(prompt => "{prompt.1}\n")
  })

  moves.join("")
}
