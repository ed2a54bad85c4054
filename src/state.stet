// The state that all connections share: the studios, and what each player has yet to be sent. A
// change runs on a draft, so a refusal or a panic leaves it as it was.
import shared_state { SharedState, Table, Tx, Visitor }
import tasks
import ./command { Action }
import ./mail { Mail }
import ./studio { Settings, Studio }

const max_outbox_size = 64 << 10  // A player who falls further behind than this is disconnected.
const deadline_check_interval = 1s
const output_added = tasks.Notify.new()

pub shared port Shared = SharedState<State>

// A player's place. Only one connection holds it at a time.
pub data Seat { studio: Text, name: Text }

// Woken when this seat's outbox gets more text.
pub fn Seat.notify(self) -> tasks.Notify { output_added.derive_from_text("{@studio}/{@name}") }

// If `is_last` is set, the connection ends once the text has been sent.
pub data Outbox { text: Text = "", is_last: Bool = false }

// Every row belongs to a connection, so the listener's limit on those bounds both tables.
pub type State {
  settings: Settings,
  studios: Table<Text, Studio> = Table(),
  outboxes: Table<Seat, Outbox> = Table(),
}

fn State.visit_tables(edit self, edit visitor: Visitor) {
  @studios.visit(edit visitor)
  @outboxes.visit(edit visitor)
}

pub fn new(settings: Settings) -> SharedState<State> {
  shared_state.new(State { settings }, State.visit_tables)
}

pub fn State.join(edit self, edit tx: Tx, seat: Seat) {
  var mail = Mail {}
  @studios.get_or_insert(seat.studio, Studio(@settings)).join(edit mail, seat.name)
  @outboxes.put(seat, Outbox {})
  @deliver(edit tx, seat.studio, mail)
}

pub fn State.act(edit self, edit tx: Tx, seat: Seat, action: Action) {
  var mail = Mail {}
  @studios.at_to_edit(seat.studio).act(edit mail, seat.name, action)
  @deliver(edit tx, seat.studio, mail)
}

pub fn State.leave(edit self, edit tx: Tx, seat: Seat) {
  var mail = Mail {}
  edit studio = @studios.at_to_edit(seat.studio)
  studio.leave(edit mail, seat.name)
  if studio.is_empty() { @studios.remove(seat.studio) }
  @outboxes.remove(seat)
  @deliver(edit tx, seat.studio, mail)
}

// Runs until it's canceled. Each studio's work is isolated, so a bug in one can't end the server.
pub fn enforce_deadlines() {
  while tasks.sleep(deadline_check_interval) is :woke {
    overdue = shared_state.read(Shared, state => {
      state.studios.keys_where((_, studio) => studio.is_overdue())
    })

    for name in overdue {
      tasks.isolated(() => {
        shared_state.change(Shared, (state, tx) => state.enforce_deadline(edit tx, name))
      }) catch why {
        Log.line("a studio couldn't go on after its deadline: {why}")
      }
    }
  }
}

// The studio may have moved on, or emptied, since it was found to be overdue.
fn State.enforce_deadline(edit self, edit tx: Tx, name: Str) {
  var mail = Mail {}
  edit studio = @studios.get_to_edit(name) else return
  studio.enforce_deadline(edit mail)
  @deliver(edit tx, name, mail)
}

pub fn State.has_output(self, seat: Seat) -> Bool { not @outboxes.at(seat).text.is_empty() }

pub fn State.take_outbox(edit self, seat: Seat) -> Outbox {
  replace(edit @outboxes.at_to_edit(seat), Outbox {})
}

fn State.deliver(edit self, edit tx: Tx, studio: Str, mail: Mail) {
  for letter in mail.letters {
    seat = Seat { studio, name: letter.to }
    @outboxes.at_to_edit(seat).add(letter.text)
    tx.wake_all(seat.notify())
  }
}

fn Outbox.add(edit self, text: Str) {
  if @is_last { return }
  @is_last = @text.size + text.size > max_outbox_size
  @text.add(if @is_last { "You fell too far behind. Goodbye.\n" } else { text })
}
