expect parse("join ann") == :join("ann", "main")
expect parse("  JOIN Ann\tStudio5 ") == :join("ann", "studio5")
expect parse("join abcdefghijkl") == :join("abcdefghijkl", "main")

test "a name is short, and only letters and digits" {
  expect parse(
    "join {each("abcdefghijklm", "a:b", "a/b", "\x1b[2J", "é", "ann a/b", "a b c", "")}"
  ) fails Refusal { .. }
}

test "any line is either a command or refused" (line: Text) {
  _ = parse(line) catch refused {
    expect not refused.reason.is_empty()
    return
  }
}

expect parse("forecast 0 100 5% 070") == :act(:forecast([0, 100, 5, 70]))

test "a forecast is four whole percentages" {
  last = each("", "4 5", "101", "-1", "+1", "0.5", "50.0", "1e1", "%", "5%%", "x", "9".repeat(30))
  expect parse("forecast 1 2 3 {last}") fails Refusal { .. }
}

test "every whole percentage is read as it was typed" (others: Forecast) {
  for town in 0..4 {
    for chance in 0..=100 {
      var chances = copy others
      chances[town] = chance
      typed = chances.map(percent => "{percent}").join(" ")
      expect parse("forecast {typed}") == :act(:forecast(chances))
      expect parse("revise {typed}") == :act(:revise(chances))
    }
  }
}

expect parse("invite") == :act(:invite(:careful))
expect parse("INVITE Sunny") == :act(:invite(:sunny))
expect parse("Dismiss Stubborn-2") == :act(:dismiss("stubborn-2"))

test "an invitation has at most a style, and a dismissal has one name" {
  line = each("invite clever", "invite sunny-1", "invite sunny sunny", "dismiss", "dismiss a b")
  expect parse(line) fails Refusal { .. }
}

expect parse("why") == :act(:why(none))

test "a town is its name or its first letter, in any case" {
  for town, words in ["ashby ASHBY a A", "Corfe c C", "dOVER d D", "elgin e E"] {
    for word in words.words() { expect parse("why {word}") == :act(:why(town)) }
  }
}

test "why takes one town at most" {
  expect parse(
    "why {each("leeds", "b", "ash", "ashbys", "a c", "a a", "[a]", "0")}"
  ) fails Refusal { .. }
}
