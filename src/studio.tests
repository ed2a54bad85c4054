import random { Rng }
import tasks
import ./command { Refusal }
import ./model { Model, limit_seconds }
import ./scoring { Forecast }
import ./sky { Color }
import ./town { Town }

type Player = Int where 0 <= it < 6
type Step = act(Player, Action) | leave(Player) | time_passes

// The lines of a map, less the frame and the legend.
fn map_rows(text: Str) -> List<Str> { text.lines().filter_map(line => line.split('|').get(1)) }

test "whatever players do, the contest ends, and no map shows its reader's color" (
  seed: Seed,
  last_player: Player,
  steps: List<Step>,
  stayer: Player?,
) {
  cast = List.filled_by(max(last_player + 1, 3), i => "p{i}")
  var studio = Studio(Settings { seed, time_limit: 1m }), mail = Mail {}
  for name in cast { studio.join(edit mail, name) }
  studio.act(edit mail, "p0", :start)

  for step in steps {
    if studio.contest is none or studio.is_empty() { break }
    match step {
      :act(player, action) => if studio.people().has("p{player}") {
        studio.act(edit mail, "p{player}", action) catch Refusal(_) {}
      }
      :leave(player) => if studio.people().has("p{player}") { studio.leave(edit mail, "p{player}") }
      :time_passes => studio.wait_a_minute(edit mail)
    }
  }

  // Each round has a turn for each presenter, the revisions and the results.
  for _ in 0..cast.size * (cast.size + 2) {
    // Those who stay quiet lose their seats, so it takes someone who moves to see the end.
    if stayer is some(player) and studio.people().has("p{player}") {
      for move in [Action.forecast([1, 2, 3, 4]), :revise([1, 2, 3, 4]), :next] {
        studio.act(edit mail, "p{player}", move) catch Refusal(_) {}
      }
    }

    studio.wait_a_minute(edit mail)
  }

  expect studio.contest is none

  for i, name in cast {
    heard = mail.letters.filter(letter => letter.to == name).map(letter => letter.text).join("")
    expect not map_rows(heard).is_empty()
    expect map_rows(heard).all(row => not row.contains(Color.all[i].letter))
    if studio.people().has(name) {
      expect heard.count("THE STORMS MOVE") >= cast.size and heard.count("FINAL STANDINGS") == 1
    }
  }
}

fn Studio.wait_a_minute(edit self, edit mail: Mail) {
  _ = tasks.sleep(1m)
  _ = @enforce_deadline(edit mail)
}

fn started_studio(edit mail: Mail, seed: Seed?) -> Studio {
  var studio = Studio(Settings { seed, time_limit: 1m })
  for name in ["ann", "bob", "cy"] { studio.join(edit mail, name) }
  studio.act(edit mail, "ann", :start)
  studio
}

fn opening_mail(seed: Seed?) -> Mail {
  var mail = Mail {}
  _ = started_studio(edit mail, seed)
  mail
}

test "contests share their maps only if the server was given a seed" {
  expect opening_mail(Seed(7)) == opening_mail(Seed(7))
  expect opening_mail(none) != opening_mail(none)
}

test "a move that just beats the deadline doesn't cost the next presenter their turn" {
  var mail = Mail {}
  var studio = started_studio(edit mail, Seed(7))
  _ = tasks.sleep(1m)
  expect studio.is_overdue()
  studio.act(edit mail, "ann", :forecast([1, 2, 3, 4]))

  var later = Mail {}
  _ = studio.enforce_deadline(edit later)
  expect later.letters.is_empty() and studio.misses.is_empty()
}

// Gives every round the same dice, so that the model knows the weather.
data LoadedDice { seed: u64 }

LoadedDice is Random {
  forward below

  fn bytes(self, count: Int) -> List<u8> { List.filled_by(count, i => @seed.le_bytes()[i % 8]) }
}

// Makes 900 random moves in a studio and in the model, and compares what everyone is sent after
// each. There are `crowd` people who may join. Returns the number of contests that somebody saw to
// the end.
fn play_beside_model(seed: u64, luck: u64, crowd: Int = 7) -> Int {
  var studio = Studio(Settings { seed: Seed(seed), time_limit: 1s * limit_seconds })
  var model = Model(seed, luck), rng = random.new(luck), finished = 0
  with Random = LoadedDice { seed: luck } {
    for _ in 0..900 {
      var mail = Mail {}
      make_random_move(edit studio, edit mail, edit model, edit rng, crowd)
      if studio.is_empty() { studio = Studio(studio.settings) }  // The server would drop it.

      var heard = Map<Text, Text>()
      for letter in mail.letters { heard.get_or_insert(letter.to, "").add(letter.text) }
      expect heard == replace(edit model.heard, Map())
      if heard.any((_, text) => text.contains("FINAL STANDINGS")) { finished += 1 }
    }
  }

  finished
}

fn make_random_move(
  edit studio: Studio,
  edit mail: Mail,
  edit model: Model,
  edit rng: Rng,
  crowd: Int,
) {
  // Half of the moves are by someone who's being waited for, or a contest would seldom get far.
  anyone = "p{rng.below(crowd)}"
  name = if rng.chance(0.5) { rng.choice(model.awaited()) else anyone } else { anyone }
  roll = rng.below(100)
  if roll < 6 {
    seconds = [1, limit_seconds - 1, limit_seconds][roll % 3]
    _ = tasks.sleep(1s * seconds)
    if studio.is_overdue() or rng.chance(0.5) { _ = studio.enforce_deadline(edit mail) }
    model.wait(seconds)
  } else if not model.names.has(name) {
    expect is_accepted(() => studio.join(edit mail, name)) == model.join(name)
  } else if roll < 7 {
    studio.leave(edit mail, name)
    model.leave(name)
  } else {
    var chances: Forecast = [0; 4]
    for edit chance in chances { chance = rng.between(0, 100) }
    actions: [Action; 6] = [:start, :look, :forecast(chances), :revise(chances), :keep, :next]
    action: Action = match roll {
      7..=18 => :invite(Style.all[roll % 3])
      19..=26 => :dismiss(model.names.get(rng.below(6)) else "careful-2")
      27..=32 => :why(Town.of(rng.below(5)))
      else => actions[rng.below(6)]
    }

    expect is_accepted(() => studio.act(edit mail, name, action)) == model.act(name, action)
  }
}

fn is_accepted(command: fn() fails Refusal) -> Bool {
  command() catch _ { return false }
  true
}

test "every player is sent just what the plain model says" (seed: u64, luck: u64) {
  _ = play_beside_model(seed, luck)
}

// A crowd of seven soon takes all of the computers' seats.
test "a few people who play with computers are sent just what the plain model says" (
  seed: u64,
  luck: u64,
  last_player: Player,
) {
  _ = play_beside_model(seed, luck, crowd: last_player + 1)
}

test "the random moves reach the end of many contests, even with too few people" {
  crowd = each(1, 2, 7)
  expect List.filled_by(20, i => play_beside_model(7, u64(i), crowd)).sum() >= 20
}
