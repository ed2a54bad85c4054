import tasks
import ./command { Refusal }
import ./sky { Color }

type Player = Int where 0 <= it < 6
type Step = act(Player, Action) | leave(Player) | time_passes

// The lines of a map, less the frame and the legend.
fn map_rows(text: Str) -> List<Str> { text.lines().filter_map(line => line.split('|').get(1)) }

test "whatever players do, the contest ends, and no map shows its reader's color" (
  seed: Seed,
  last_player: Player,
  steps: List<Step>,
) {
  cast = List.filled_by(max(last_player + 1, 3), i => "p{i}")
  var studio = Studio(Settings { seed, time_limit: 1m }), mail = Mail {}
  for name in cast { studio.join(edit mail, name) }
  studio.act(edit mail, "p0", :start)

  for step in steps {
    if studio.contest is none or studio.is_empty() { break }
    match step {
      :act(player, action) => if studio.names.has("p{player}") {
        studio.act(edit mail, "p{player}", action) catch Refusal(_) {}
      }
      :leave(player) => if studio.names.has("p{player}") { studio.leave(edit mail, "p{player}") }
      :time_passes => studio.wait_a_minute(edit mail)
    }
  }

  // Each round has a turn for each presenter, the revisions and the results.
  for _ in 0..cast.size * (cast.size + 2) { studio.wait_a_minute(edit mail) }
  expect studio.contest is none

  for i, name in cast {
    heard = mail.letters.filter(letter => letter.to == name).map(letter => letter.text).join("")
    expect not map_rows(heard).is_empty()
    expect map_rows(heard).all(row => not row.contains(Color.all[i].letter))
    if studio.names.has(name) {
      expect heard.count("THE STORMS MOVE") >= cast.size and heard.count("FINAL STANDINGS") == 1
    }
  }
}

fn Studio.wait_a_minute(edit self, edit mail: Mail) {
  _ = tasks.sleep(1m)
  @enforce_deadline(edit mail)
}

fn started_studio(edit mail: Mail, seed: Seed?) -> Studio {
  var studio = Studio(Settings { seed, time_limit: 1m })
  for name in ["ann", "bob", "cat"] { studio.join(edit mail, name) }
  studio.act(edit mail, "ann", :start)
  studio
}

fn opening_mail(seed: Seed?) -> Mail {
  var mail = Mail {}
  _ = started_studio(edit mail, seed)
  mail
}

test "contests share their maps only if the server was given a seed" {
  expect opening_mail(Seed(7)) == opening_mail(Seed(7))
  expect opening_mail(none) != opening_mail(none)
}

test "a move that just beats the deadline doesn't cost the next presenter their turn" {
  var mail = Mail {}
  var studio = started_studio(edit mail, Seed(7))
  _ = tasks.sleep(1m)
  expect studio.is_overdue()
  studio.act(edit mail, "ann", :forecast([1, 2, 3, 4]))

  var later = Mail {}
  studio.enforce_deadline(edit later)
  expect later.letters.is_empty()
}
