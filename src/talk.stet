// Handles one connection: it reads the player's lines, and sends the replies and the studio's news.
import net
import shared_state
import tasks
import server/listener
import ./command { Refusal, refusal }
import ./goodbye
import ./manual
import ./state { Outbox, Pass, Seat, Shared }

const max_line_size = 256

pub const options: listener.Options = listener.Options {
  idle_timeout: 10m,  // for a visitor who hasn't joined
  read_timeout: 10m,
  shutdown_timeout: 4s,
  files_per_connection: 0,
  // A player who floods and never reads fills the input and output buffers as well as an outbox.
  memory_per_connection: 256 << 10,
  limits: tasks.Limits { cpu: :per_slice(10s), memory: 4 << 20 },
}

// However a connection ends, even in a panic, its Player is dropped, and that frees the seat.
unique type Player { pass: Pass } cleanup leave(pass)

fn leave(pass: Pass) {
  shared_state.change(Shared, (state, tx) => state.leave(edit tx, pass))
}

type Session {
  player: Player? = none,
  is_line_too_long: Bool = false,  // The start of the line that's being read has been dropped.
  has_quit: Bool = false,
}

pub fn handle_connection(edit connection: listener.Connection) {
  var session = Session {}
  var reply: Text? = manual.welcome
  loop {
    // News that came while a line was being read is older than the reply, so it goes first.
    news = session.take_news()
    connection.send(news.text)
    if news.is_last { return }
    if reply is some(text) { connection.send("{text}\n") }
    if session.has_quit { return }

    // A player may only listen. TCP keepalive drops a dead one.
    if session.player is not none { connection.idle_timeout = forever }
    connection.mark_idle()
    reply = session.answer_line(edit connection) catch Refusal(refused) {
      "Sorry: {refused.reason}"
    }
  }
}

// A player who has quit gives up their seat here, so that no news can come after the last of it.
fn Session.take_news(edit self) -> Outbox {
  player = @player else return Outbox {}
  news = shared_state.change(Shared, (state, _) => state.take_outbox(player.pass))
  if @has_quit { @player = none }
  news
}

// Waits for a line or for news, and returns the reply if there is one.
fn Session.answer_line(edit self, edit connection: listener.Connection) -> Text? {
  line = @read_line(edit connection) catch :too_long {
    // It's dropped a piece at a time, since `skip_line` would hold the news up until it ended.
    connection.skip(max_line_size)
    @is_line_too_long = true
    return none
  }

  typed = without_telnet_options(try line).utf8_lossy()
  if replace(edit @is_line_too_long, false) { fail refusal("That line is too long.") }
  if typed.is_blank() { none } else { @run(edit connection, typed) }
}

// Some clients open by offering or asking for options, as IAC, then WILL, WONT, DO or DONT, and a
// code. They carry on without an answer.
fn without_telnet_options(line: [u8]) -> [u8] {
  var rest = line
  while rest is [0xFF, 0xFB..=0xFE, _, ..] { rest = rest[3..] }
  rest
}

// Returns none if there's news to send before a whole line has arrived.
fn Session.read_line(self, edit connection: listener.Connection) -> List<u8>? {
  player = @player else return connection.read_line(max_line_size)
  connection.read_line_or(
    max_line_size,
    player.pass.notify(),
    () => shared_state.read(Shared, state => state.has_output(player.pass)),
  )
}

// Returns the reply, or none if that went to the player's outbox.
fn Session.run(edit self, edit connection: listener.Connection, line: Str) -> Text? {
  match command.parse(line) {
    :rules => manual.rules
    :help => manual.help
    :quit => {
      @has_quit = true
      goodbye.after_quit
    }
    :join(name, studio) => {
      if @player is not none { fail refusal("You already have a seat.") }
      seat = Seat { studio, name }
      pass = shared_state.change(Shared, (state, tx) => state.join(edit tx, seat))
      @player = Player { pass }
      keep_pace(edit connection, studio)
      none
    }
    :act(action) => {
      player = @player else fail refusal("Take a seat first, with 'join NAME'.")
      shared_state.change(Shared, (state, tx) => state.act(edit tx, player.pass, action))
      if action is :invite(_) | :dismiss(_) { keep_pace(edit connection, player.pass.seat.studio) }
      none
    }
  }
}

// Slows a flood of comings and goings. Whoever caused one waits afterwards, in their seat, so no
// more than six can be waiting, and a newcomer is never stuck behind a flood of connections.
fn keep_pace(edit connection: listener.Connection, studio: Str) {
  delay = shared_state.read(Shared, state => state.flood_delay(studio))
  if delay == 0s { return }

  // The flush comes last, or a client could skip the wait by resetting its connection.
  _ = tasks.sleep(delay)
  connection.flush()

  // A shutdown would otherwise wait while the rest of the flood is answered.
  if listener.is_draining() { fail listener.EndReason.draining }
}

// The listener calls this whenever a connection ends, unless handle_connection returned normally.
pub fn send_goodbye(socket: net.Conn, reason: listener.EndReason) {
  match reason {
    :full => _ = Net.write(socket, "{goodbye.server_full}\n")
    :draining => _ = Net.write(socket, "{goodbye.shutting_down}\n")
    :idle => _ = Net.write(socket, "{goodbye.too_quiet}\n")
    :too_long | :stopped(_) | :closed | :aborted => {}
  }
}
