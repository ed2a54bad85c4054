import ./command { Refusal }

test "the standings go by points, and a tie is shared" {
  standings = [
    Standing { name: "ann", points: 900 },
    Standing { name: "bob", points: 1200 },
    Standing { name: "cat", points: 1200 },
  ]
  expect final_page(standings).starts_with("""
    === FINAL STANDINGS ===
    1. bob                   1,200
    1. cat                   1,200
    3. ann                     900

    Forecaster of the year: bob and cat!
    """)
}

expect winner_line([Standing { name: "ann" }]) == "Nobody gave a forecast that scored."

test "a contest's verdicts add up its rounds" {
  call = Call { town: 0, chance: 90, true_odds: 10 }
  var ann = Standing { name: "ann", learning: 30, overconfident: [call] }
  ann.add(Standing { name: "ann", learning: 25, overconfident: [call] })
  bob = Standing { name: "bob", learning: 54, overconfident: [call] }
  expect final_page([ann, bob]).ends_with("""
    Most overconfident: ann, 2 times.
    Learned the most: ann, who beat their own map by 55 percentage points.
    """)
}

test "nobody is named if nobody learned anything" {
  expect round_verdicts([Standing { name: "ann" }])
    == "Overconfident: nobody.\nLearned the most: nobody."
}

test "where a verdict names no one, the word in the name's place can't be a person's name" {
  verdicts = "{round_verdicts([])}\n{final_page([])}"
  words = verdicts.lines().filter_map(line => line.cut_text(": ").1)
  expect not words.is_empty()
  for word in words {
    line = "join {word.trim_suffix(".")}"
    for typed in [line, line.upper_ascii(), "{line} upstairs"] {
      expect command.parse(typed) fails Refusal { .. }
    }
  }
}
