// The state that all connections share: the studios, and what each player has yet to be sent. A
// change runs on a draft, so a refusal or a panic leaves it as it was.
import shared_state { SharedState, Table, Tx, Visitor }
import tasks
import ./command { Action, refusal }
import ./goodbye
import ./mail { Mail }
import ./studio { Settings, Studio }

const max_outbox_size = 64 << 10  // A player who falls further behind than this is disconnected.
const deadline_check_interval = 1s
const output_added = tasks.Notify.new()

pub shared port Shared = SharedState<State>

// A player's place. Only one connection holds it at a time.
pub data Seat { studio: Text, name: Text }

// One connection's hold on a seat. A quiet player's seat is free at once, so it may have a new
// holder while the old one is still being sent their goodbye.
pub data Pass { seat: Seat, number: Int }

// Woken when this player's outbox gets more text.
pub fn Pass.notify(self) -> tasks.Notify { output_added.derive(@number) }

// If `is_last` is set, the connection ends once the text has been sent.
pub data Outbox { text: Text = "", is_last: Bool = false }

// Every row belongs to a connection, so the listener's limit on those bounds the tables.
pub type State {
  settings: Settings,
  studios: Table<Text, Studio> = Table(),
  holders: Table<Seat, Pass> = Table(),
  outboxes: Table<Pass, Outbox> = Table(),
  passes_issued: Int = 0,
}

fn State.visit_tables(edit self, edit visitor: Visitor) {
  @studios.visit(edit visitor)
  @holders.visit(edit visitor)
  @outboxes.visit(edit visitor)
}

pub fn new(settings: Settings) -> SharedState<State> {
  shared_state.new(State { settings }, State.visit_tables)
}

pub fn State.join(edit self, edit tx: Tx, seat: Seat) -> Pass {
  var mail = Mail {}
  @studios.get_or_insert(seat.studio, Studio(@settings)).join(edit mail, seat.name)
  @passes_issued += 1
  pass = Pass { seat, number: @passes_issued }
  @holders.put(seat, pass)
  @outboxes.put(pass, Outbox {})
  @deliver(edit tx, seat.studio, mail)
  pass
}

pub fn State.act(edit self, edit tx: Tx, pass: Pass, action: Action) {
  seat = @seat_held_by(pass) else fail refusal("You've lost your seat.")
  var mail = Mail {}
  @studios.at_to_edit(seat.studio).act(edit mail, seat.name, action)
  @deliver(edit tx, seat.studio, mail)
}

pub fn State.leave(edit self, edit tx: Tx, pass: Pass) {
  @outboxes.remove(pass)
  seat = @seat_held_by(pass) else return
  var mail = Mail {}
  @studios.at_to_edit(seat.studio).leave(edit mail, seat.name)
  @deliver(edit tx, seat.studio, mail)
  @free_seat(seat)
}

// Frees the seat of someone who has left their studio, and drops the studio if it's empty. Deliver
// the mail first, since a letter reaches its reader by the seat's holder.
fn State.free_seat(edit self, seat: Seat) {
  @holders.remove(seat)

  // If several left together, the studio may have gone with the first of their seats.
  if @studios.get(seat.studio) is some(studio) and studio.is_empty() {
    @studios.remove(seat.studio)
  }
}

fn State.seat_held_by(self, pass: Pass) -> Seat? {
  if @holders.get(pass.seat) == pass { pass.seat } else { none }
}

// Runs until it's canceled. Each studio's work is isolated, so a bug in one can't end the server.
pub fn enforce_deadlines() {
  while tasks.sleep(deadline_check_interval) is :woke {
    overdue = shared_state.read(Shared, state => {
      state.studios.keys_where((_, studio) => studio.is_overdue())
    })

    for name in overdue {
      tasks.isolated(() => {
        shared_state.change(Shared, (state, tx) => state.enforce_deadline(edit tx, name))
      }) catch why {
        Log.line("a studio couldn't go on after its deadline: {why}")
      }
    }
  }
}

// The studio may have moved on, or emptied, since it was found to be overdue.
fn State.enforce_deadline(edit self, edit tx: Tx, name: Str) {
  var mail = Mail {}
  edit studio = @studios.get_to_edit(name) else return
  quiet = studio.enforce_deadline(edit mail)
  @deliver(edit tx, name, mail)
  for person in quiet {
    seat = Seat { studio: name, name: person }
    @outboxes.at_to_edit(@holders.at(seat)).is_last = true
    @free_seat(seat)
  }
}

// How long whoever caused this studio's latest coming or going has to wait.
pub fn State.flood_delay(self, studio: Str) -> Duration { @studios.at(studio).flood_delay() }

pub fn State.has_output(self, pass: Pass) -> Bool { not @outboxes.at(pass).text.is_empty() }

pub fn State.take_outbox(edit self, pass: Pass) -> Outbox {
  replace(edit @outboxes.at_to_edit(pass), Outbox {})
}

fn State.deliver(edit self, edit tx: Tx, studio: Str, mail: Mail) {
  for letter in mail.letters {
    pass = @holders.at(Seat { studio, name: letter.to })
    @outboxes.at_to_edit(pass).add(letter.text)
    tx.wake_all(pass.notify())
  }
}

fn Outbox.add(edit self, text: Str) {
  if @is_last { return }
  @is_last = @text.size + text.size > max_outbox_size
  @text.add(if @is_last { "{goodbye.too_far_behind}\n" } else { text })
}
