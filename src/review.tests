fn is_overconfident(chance: Percent, odds: Percent) -> Bool {
  not overconfident_calls(Card { final: [chance, 50, 50, 50] }, [odds, 50, 50, 50]).is_empty()
}

test is_overconfident {
  75, 55   => true
  75, 56   => false
  74, 0    => false
  25, 45   => true
  25, 44   => false
  26, 100  => false
  100, 100 => false
  80, 100  => false
  20, 0    => false
}

test "the worst call comes first" {
  calls = overconfident_calls(Card { final: [80, 50, 0, 100] }, [50, 0, 90, 50])
  expect calls.map(call => call.town) == [2, 3, 0]
}

test "learning is how much nearer each town came than my own odds, and a worse town counts 0" {
  odds: Forecast = [80, 80, 50, 0]
  expect learning([70, 90, 45, 0], [20, 70, 50, 0], odds) == 50
  expect learning([100, 100, 50, 0], [20, 70, 50, 0], odds) == 40
  expect learning([70, 80, 50, 0], odds, odds) == 0
  expect learning(none, [20, 70, 50, 0], odds) == 0
}

test "the true odds are never overconfident, and giving my own odds isn't learning" (
  odds: Forecast,
  said: Forecast,
) {
  expect overconfident_calls(Card { announced: said, final: odds }, odds).is_empty()
  expect learning(said, said, odds) == 0
}
