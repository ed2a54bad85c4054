// These tests run the real main on a simulated network and clock.
import server/scenarios { close, wait, write_bytes }
import ./chart
import ./sky { Color, Sky }
import ./working
import ./scenes/helpers {
  announce_all, cast, invite_hint, is_refused, join, play_all_rounds, play_round, receive, send,
  start_contest, with_server,
}

with scenarios

test "players hear who comes and goes in their own studio" {
  with_server(() => {
    expect receive("ann").starts_with("THE VANISHING FORECASTER\n")
    expect join("ann").starts_with("ann walks in. In the studio: ann.")
    expect send("other", "join ann upstairs").contains("In the studio: ann.")
    _ = join("bob")
    expect receive("ann").starts_with("bob walks in. In the studio: ann, bob.")

    goodbye = write_bytes("bob", "quit\r\n", 1s)
    expect goodbye.bytes() == "Goodbye.\n" and goodbye.is_closed()
    expect receive("ann").starts_with("bob has left. In the studio: ann.")
    expect receive("other") == ""
  })
}

test "a name is held until its connection ends" {
  with_server(() => {
    _ = join("ann")
    expect send("ann", "join bob") == "Sorry: You already have a seat.\n"
    expect send("twin", "join ANN").ends_with("already has that name.\n")
    close("ann")
    wait(1s)
    expect send("twin", "join ann").starts_with("ann walks in. In the studio: ann.")
  })
}

test "the rules can be read without a seat" {
  with_server(() => {
    rules = send("visitor", "rules")
    expect rules.contains("THE MAP has four towns")
    expect rules.contains("LEARNED THE MOST goes to whoever beat their own map")
    expect rules.contains("Miss three and you lose your seat.")
  })
}

test "a contest needs three presenters, and nobody joins it halfway" {
  with_server(() => {
    expect send("ann", "start").ends_with("Sorry: Take a seat first, with 'join NAME'.\n")
    _ = join("ann")
    _ = join("bob")
    expect send("bob", "start") == "Sorry: Waiting for 1 more presenter. {invite_hint}\n"
    expect send("bob", "forecast 1 2 3 4").starts_with("Sorry: There's no contest on.")
    _ = join("cy")
    expect send("cy", "start").contains("=== ROUND 1 OF 3 ===")
    expect send("cy", "start") == "Sorry: The contest has already started.\n"
    expect join("dan").contains("Sorry: That studio is on air.")
  })
}

test "each presenter gets the same map, less their own color" {
  with_server(() => {
    pages = start_contest()
    expect pages[0].contains("Your jacket is red") and pages[2].contains("Your jacket is blue")
    expect pages[0].contains("| .  .  .  .  .  .  .  .  .  .  .  . B5 B5  .  .  . |")
    expect pages[1].contains("| .  .  .  .  .  .  .  .  .  . R8  . B5 B5  .  .  . |")
    expect pages[2].contains("| .  .  .  .  .  .  .  .  .  . R8  .  .  .  .  .  . |")
  })
}

// All that each of the cast is sent before the weather moves, less the map that they may see and
// its working. They try every command at every step, cy runs out of time, and a fourth presenter
// leaves.
fn heard_beside_the_map(seed: u64) -> List<Text> {
  var heard = Map<Text, Text>()
  with_server(seed: seed, () => {
    for name in cast + ["dan"] { heard[name] = join(name) }
    steps = [
      ("ann", "start"),
      ("ann", "forecast 10 20 30 40"),
      ("bob", "forecast 50 60 70 80"),
      ("dan", "quit"),
      ("cy", "wait"),
      ("bob", "revise 1 2 3 4"),
      ("ann", "keep"),
    ]
    for (player, line) in steps {
      for name in cast {
        heard[name].add(send(name, "look\nwhy\nnext\nrules\nhelp\njoin {name}"))
      }

      if line == "wait" { wait(181s) } else { heard[player].add(send(player, line)) }
    }

    for name in cast {
      heard[name].add(send(name, "look\nstart\nkeep\nforecast 1 2 3 4"))
    }
  })

  List.filled_by(cast.size, i => {
    view = Sky(seed, 1, Color.all[..4]).seen_by(Color.all[i])
    heard[cast[i]]
      .replace(chart.before(view), "(the map)")
      .replace(working.explain(view, none), "(the working)")
  })
}

test "apart from their own map, what a presenter is sent doesn't depend on the seed or the storms" {
  heard = heard_beside_the_map(7)
  expect heard.all(text => text.count("(the map)") == 8 and not text.contains("STORMS MOVE"))
  expect heard.all(text => text.count("(the working)") == 6)
  expect heard[2].contains("Dead air: cy") and heard[2].contains("ann has locked in.")
  expect heard_beside_the_map(each(u64(8), 123_456_789, u64.max_value())) == heard
}

test "presenters announce in turn, and hear the earlier forecasts first" {
  with_server(() => {
    expect start_contest().map(page => page.contains("YOUR TURN")) == [true, false, false]
    expect send("bob", "forecast 1 2 3 4") == "Sorry: Not now. ann is on air.\n"

    said = "ann (red) says: Ashby 10%, Corfe 20%, Dover 30%, Elgin 40%.\n"
    expect send("ann", "forecast 10 20 30 40") == "{said}bob is on air.\n"
    expect receive("bob").starts_with("{said}YOUR TURN.")
    expect send("ann", "forecast 1 2 3 4") == "Sorry: Not now. bob is on air.\n"
    expect send("cy", "look").contains("ann (red)                  10%      20%      30%      40%")
  })
}

test "the turn passes over presenters who have left" {
  with_server(() => {
    _ = start_contest()
    close("bob")
    wait(1s)
    close("ann")
    expect receive("cy").starts_with("""
      bob has left.
      ann has left.
      Dead air: ann gives no forecast.
      Dead air: bob gives no forecast.
      YOUR TURN.
      """)
  })
}

test "everyone gets one revision, after the last announcement" {
  with_server(() => {
    _ = start_contest()
    expect send("ann", "revise 1 2 3 4").starts_with("Sorry: Not now. YOUR TURN.")
    expect announce_all(cast).all(text => text.ends_with("or 'keep'. [180s]\n"))

    expect send("bob", "revise 1 2 3 4") == "Locked: Ashby 1%, Corfe 2%, Dover 3%, Elgin 4%.\n"
    expect send("bob", each("revise 5 6 7 8", "keep", "forecast 5 6 7 8"))
      == "Sorry: Not now. You've locked in, and others are still thinking.\n"
    expect receive("ann") == "bob has locked in.\n"
    _ = send("ann", "keep")
    results = send("cy", "keep")
    expect results.contains("bob (green)               50>1     50>2     50>3     50>4")
    expect results.contains("50>50    50>50    50>50    50>50  120,000  120,000")
    expect send("cy", "revise 1 2 3 4").starts_with("Sorry: Not now.")
  })
}

test "a presenter who leaves isn't waited for, and their announcement stands" {
  with_server(() => {
    _ = start_contest()
    _ = announce_all(cast, "10 20 30 40")
    _ = send("ann", "keep")
    _ = send("cy", "keep")
    close("bob")
    expect receive("cy").contains("bob (green)              10>10    20>20    30>30    40>40")
  })
}

test "everyone opens one round, and then the studio is free for another contest" {
  with_server(() => {
    _ = start_contest()
    expect send("ann", "next").starts_with("Sorry: Not now.")
    expect play_round(cast).ends_with("Type 'next' when you're ready for round 2. [180s]\n")
    expect send("ann", "next").ends_with("ann is ready.\n")
    expect send("ann", "next") == "Sorry: Not now. You're ready, and others are still reading.\n"
    _ = send("bob", "next")
    expect send("cy", "next").contains("Order: bob (green), cy (blue), ann (red).")

    _ = play_round(["bob", "cy", "ann"])
    for name in cast { _ = send(name, "next") }
    ending = play_round(["cy", "ann", "bob"])
    expect ending.contains("1. ann                 360,000")
    expect ending.ends_with("In the studio: ann, bob, cy.\nAnyone can type 'start' to begin.\n")

    expect join("dan").contains("dan walks in.")
    expect send("dan", "start").contains("=== ROUND 1 OF 4 ===")
  })
}

test "the next round doesn't wait for a presenter who leaves" {
  with_server(() => {
    _ = start_contest()
    _ = play_round(cast)
    _ = send("ann", "next")
    _ = send("cy", "next")
    close("bob")
    expect receive("cy").contains("Dead air: bob gives no forecast.\nYOUR TURN.")
  })
}

// The true odds for this map are 81, 0, 53 and 84.
test "the results show who was overconfident, and who learned the most" {
  with_server(() => {
    _ = start_contest()
    _ = announce_all(cast)
    _ = send("ann", "revise 70 50 50 50")
    _ = send("bob", "revise 80 10 50 80")
    expect send("cy", "revise 10 50 100 50").contains("""
      Overconfident: cy said 10% for Ashby, where the true odds were 81%.
      Learned the most: ann, who beat their own map by 46 percentage points.
      """)
  })
}

// With seed 7, these are the odds in each of their rounds:
//
//   round   true odds     ann's own     bob's own     cy's own
//   1       81 0 53 84    47 0 27 79    64 0 36 76    81 0 53 53
//   2       40 49 67 45   22 27 67 45   22 31 18 45   40 49 60 0
//   3       60 40 67 61   0 0 67 61     60 40 34 50   60 40 50 22

// Plays a round, in which each move is a presenter's name, their announcement if they make one, and
// the line that locks them in. They all have to be told the same about who learned the most, which
// this returns.
fn learning_verdicts(moves: [(Str, Str?, Str)]) -> Text {
  for (name, announced, _) in moves {
    if announced is some(chances) {
      expect not send(name, "forecast {chances}").contains("Sorry")
    }
  }

  replies = moves.map(((name, _, line)) => send(name, line))
  verdicts = List.filled_by(moves.size, i => {
    heard = replies[i] + receive(moves[i].0)
    heard.lines().filter(line => line.starts_with("Learned the most")).join("\n")
  })

  expect verdicts.all(verdict => verdict == verdicts[0])
  verdicts[0]
}

test "what a presenter learned before their turn counts" {
  with_server(() => {
    _ = start_contest()
    expect learning_verdicts([
      ("ann", "47 0 27 79", "keep"),
      ("bob", "64 0 36 76", "keep"),
      ("cy", "81 0 53 80", "keep"),
    ]) == "Learned the most: cy, who beat their own map by 27 percentage points."
  })
}

const nonsense_from_cy: [(Str, Str?, Str); 3] = [
  ("ann", "47 0 27 79", "revise 64 0 36 79"),
  ("bob", "64 0 36 76", "keep"),
  ("cy", "0 100 0 0", "revise 81 0 53 53"),
]

test "announcing nonsense and then correcting it isn't learning" {
  with_server(() => {
    _ = start_contest()
    expect learning_verdicts(nonsense_from_cy)
      == "Learned the most: ann, who beat their own map by 26 percentage points."
  })
}

test "nobody learns from colleagues who never spoke" {
  with_server(() => {
    _ = start_contest()
    for name in ["bob", "cy"] { _ = send(name, "quit") }
    expect learning_verdicts([("ann", "0 100 0 0", "revise 81 0 53 84")])
      == "Learned the most: nobody."
  })
}

test "a presenter who missed their turn can learn, and a town that they got wrong counts 0" {
  with_server(() => {
    _ = start_contest()
    wait(181s)
    expect learning_verdicts([
      ("ann", none, "revise 81 60 53 100"),
      ("bob", "64 0 36 76", "keep"),
      ("cy", "81 0 53 53", "keep"),
    ]) == "Learned the most: ann, who beat their own map by 60 percentage points."
  })
}

test "a chance that's past the true odds counts by how near it is, and a tie is shared" {
  with_server(() => {
    _ = start_contest()
    expect learning_verdicts([
      ("ann", "47 0 27 79", "revise 64 0 36 79"),
      ("bob", "64 0 36 76", "keep"),
      ("cy", "81 0 53 53", "revise 81 0 53 89"),
    ]) == "Learned the most: ann and cy, who beat their own map by 26 percentage points."
  })
}

test "one percentage point is enough to have learned the most" {
  with_server(() => {
    _ = start_contest()
    expect learning_verdicts([
      ("ann", "47 0 27 79", "keep"),
      ("bob", "64 0 36 76", "revise 65 0 36 76"),
      ("cy", "81 0 53 53", "keep"),
    ]) == "Learned the most: bob, who beat their own map by 1 percentage point."
  })
}

test "a contest's learning is the sum of its rounds, each by that round's own maps" {
  with_server(() => {
    _ = start_contest()
    _ = learning_verdicts(nonsense_from_cy)
    for name in cast { _ = send(name, "next") }
    expect learning_verdicts([
      ("bob", "22 31 18 45", "revise 40 49 67 45"),
      ("cy", "40 49 60 0", "keep"),
      ("ann", "22 27 67 45", "keep"),
    ]) == "Learned the most: bob, who beat their own map by 85 percentage points."

    // The last round's verdict is followed by the contest's.
    for name in cast { _ = send(name, "next") }
    expect learning_verdicts([
      ("cy", "60 40 50 22", "keep"),
      ("ann", "0 0 67 61", "revise 60 40 67 61"),
      ("bob", "60 40 34 50", "revise 0 0 0 0"),
    ]) == """
      Learned the most: ann, who beat their own map by 100 percentage points.
      Learned the most: ann, who beat their own map by 126 percentage points.
      """
  })
}

test "a presenter who announced nothing is paid for their final chances alone" {
  with_server(() => {
    _ = start_contest()
    wait(181s)
    _ = announce_all(["bob", "cy"])
    _ = send("ann", "revise 50 50 50 50")
    _ = send("bob", "keep")
    expect send("cy", "keep").contains("""
      ann (red)                 ->50     ->50     ->50     ->50   90,000   90,000
      bob (green)              50>50    50>50    50>50    50>50  120,000  120,000
      """)
  })
}

test "without --seed, each contest has new maps, even in the same studio" {
  with_server(seed: none, time_limit: "5s", () => {
    first = start_contest()[0]
    play_all_rounds()
    second = send("ann", "start")
    expect first.contains("ROUND 1 OF 3") and second.contains("ROUND 1 OF 3")
    expect first != second
  })
}

test "a person can't be called nobody, though a studio can" {
  with_server(() => {
    _ = receive("visitor")
    expect is_refused("visitor", "join nobody") and is_refused("visitor", "join NoBody upstairs")
    expect send("visitor", "join nobody1 nobody")
      .starts_with("nobody1 walks in. In the studio: nobody1.\n")
    expect send("ann", "join ann {each("main", "upstairs")}").contains("In the studio: ann.\n")
  })
}
