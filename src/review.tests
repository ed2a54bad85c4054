fn is_overconfident(chance: Percent, odds: Percent) -> Bool {
  not overconfident_calls(Card { final: [chance, 50, 50, 50] }, [odds, 50, 50, 50]).is_empty()
}

test is_overconfident {
  75, 55   => true
  75, 56   => false
  74, 0    => false
  25, 45   => true
  25, 44   => false
  26, 100  => false
  100, 100 => false
  80, 100  => false
  20, 0    => false
}

test "the worst call comes first" {
  calls = overconfident_calls(Card { final: [80, 50, 0, 100] }, [50, 0, 90, 50])
  expect calls.map(call => call.town) == [2, 3, 0]
}

test "learning is how much nearer the revision came, less what it spoiled" {
  odds: Forecast = [80, 80, 50, 0]
  expect learning(Card { announced: [20, 70, 50, 0], final: [70, 90, 45, 0] }, odds) == 45
  expect learning(Card { announced: odds, final: [70, 80, 50, 0] }, odds) == -10
  expect learning(Card { announced: none, final: odds }, odds) == 0
}

test "the true odds are never overconfident, and keeping a forecast isn't learning" (
  odds: Forecast,
  said: Forecast,
) {
  expect overconfident_calls(Card { announced: said, final: odds }, odds).is_empty()
  expect learning(Card { announced: said, final: said }, odds) == 0
}
