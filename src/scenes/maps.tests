// The maps that presenters are dealt, and that nothing else gives a storm away.
import server/scenarios { wait }
import /src/chart
import /src/sky { Color, Sky }
import /src/working
import ./helpers { cast, join, play_all_rounds, send, start_contest, with_server }

with scenarios

test "each presenter gets the same map, less their own color" {
  with_server(() => {
    pages = start_contest()
    expect pages[0].contains("Your jacket is red") and pages[2].contains("Your jacket is blue")
    expect pages[0].contains("| .  .  .  .  .  .  .  .  .  .  .  . B5 B5  .  .  . |")
    expect pages[1].contains("| .  .  .  .  .  .  .  .  .  . R8  . B5 B5  .  .  . |")
    expect pages[2].contains("| .  .  .  .  .  .  .  .  .  . R8  .  .  .  .  .  . |")
  })
}

test "without --seed, each contest has new maps, even in the same studio" {
  with_server(seed: none, time_limit: "5s", () => {
    first = start_contest()[0]
    play_all_rounds()
    second = send("ann", "start")
    expect first.contains("ROUND 1 OF 3") and second.contains("ROUND 1 OF 3")
    expect first != second
  })
}

// All that each of the cast is sent before the weather moves, less the map that they may see and
// its working. They try every command at every step, cy runs out of time, and a fourth presenter
// leaves.
fn heard_beside_the_map(seed: u64) -> List<Text> {
  var heard = Map<Text, Text>()
  with_server(seed: seed, () => {
    for name in cast + ["dan"] { heard[name] = join(name) }
    steps = [
      ("ann", "start"),
      ("ann", "forecast 10 20 30 40"),
      ("bob", "forecast 50 60 70 80"),
      ("dan", "quit"),
      ("cy", "wait"),
      ("bob", "revise 1 2 3 4"),
      ("ann", "keep"),
    ]
    for (player, line) in steps {
      for name in cast {
        heard[name].add(send(name, "look\nwhy\nnext\nrules\nhelp\njoin {name}"))
      }

      if line == "wait" { wait(181s) } else { heard[player].add(send(player, line)) }
    }

    for name in cast {
      heard[name].add(send(name, "look\nstart\nkeep\nforecast 1 2 3 4"))
    }
  })

  List.filled_by(cast.size, i => {
    view = Sky(seed, 1, Color.all[..4]).seen_by(Color.all[i])
    heard[cast[i]]
      .replace(chart.before(view), "(the map)")
      .replace(working.explain(view, none), "(the working)")
  })
}

test "apart from their own map, what a presenter is sent doesn't depend on the seed or the storms" {
  heard = heard_beside_the_map(7)
  expect heard.all(text => text.count("(the map)") == 8 and not text.contains("STORMS MOVE"))
  expect heard.all(text => text.count("(the working)") == 6)
  expect heard[2].contains("Dead air: cy") and heard[2].contains("ann has locked in.")
  expect heard_beside_the_map(each(u64(8), 123_456_789, u64.max_value())) == heard
}
