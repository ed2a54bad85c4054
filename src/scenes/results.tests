// The points and the verdicts that the results show.
import server/scenarios { wait }
import ./helpers { announce_all, cast, receive, send, start_contest, with_server }

with scenarios

// With seed 7, these are the odds in each of their rounds:
//
//   round   true odds     ann's own     bob's own     cy's own
//   1       81 0 53 84    47 0 27 79    64 0 36 76    81 0 53 53
//   2       40 49 67 45   22 27 67 45   22 31 18 45   40 49 60 0
//   3       60 40 67 61   0 0 67 61     60 40 34 50   60 40 50 22

test "a presenter who announced nothing is paid for their final chances alone" {
  with_server(() => {
    _ = start_contest()
    wait(181s)
    _ = announce_all(["bob", "cy"])
    _ = send("ann", "revise 50 50 50 50")
    _ = send("bob", "keep")
    expect send("cy", "keep").contains("""
      ann (red)                 ->50     ->50     ->50     ->50   90,000   90,000
      bob (green)              50>50    50>50    50>50    50>50  120,000  120,000
      """)
  })
}

// The true odds for this map are 81, 0, 53 and 84.
test "the results show who was overconfident, and who learned the most" {
  with_server(() => {
    _ = start_contest()
    _ = announce_all(cast)
    _ = send("ann", "revise 70 50 50 50")
    _ = send("bob", "revise 80 10 50 80")
    expect send("cy", "revise 10 50 100 50").contains("""
      Overconfident: cy said 10% for Ashby, where the true odds were 81%.
      Learned the most: ann, who beat their own map by 46 percentage points.
      """)
  })
}

// Plays a round, in which each move is a presenter's name, their announcement if they make one, and
// the line that locks them in. They all have to be told the same about who learned the most, which
// this returns.
fn learning_verdicts(moves: [(Str, Str?, Str)]) -> Text {
  for (name, announced, _) in moves {
    if announced is some(chances) {
      expect not send(name, "forecast {chances}").contains("Sorry")
    }
  }

  replies = moves.map(((name, _, line)) => send(name, line))
  verdicts = List.filled_by(moves.size, i => {
    heard = replies[i] + receive(moves[i].0)
    heard.lines().filter(line => line.starts_with("Learned the most")).join("\n")
  })

  expect verdicts.all(verdict => verdict == verdicts[0])
  verdicts[0]
}

test "what a presenter learned before their turn counts" {
  with_server(() => {
    _ = start_contest()
    expect learning_verdicts([
      ("ann", "47 0 27 79", "keep"),
      ("bob", "64 0 36 76", "keep"),
      ("cy", "81 0 53 80", "keep"),
    ]) == "Learned the most: cy, who beat their own map by 27 percentage points."
  })
}

const nonsense_from_cy: [(Str, Str?, Str); 3] = [
  ("ann", "47 0 27 79", "revise 64 0 36 79"),
  ("bob", "64 0 36 76", "keep"),
  ("cy", "0 100 0 0", "revise 81 0 53 53"),
]

test "announcing nonsense and then correcting it isn't learning" {
  with_server(() => {
    _ = start_contest()
    expect learning_verdicts(nonsense_from_cy)
      == "Learned the most: ann, who beat their own map by 26 percentage points."
  })
}

test "nobody learns from colleagues who never spoke" {
  with_server(() => {
    _ = start_contest()
    for name in ["bob", "cy"] { _ = send(name, "quit") }
    expect learning_verdicts([("ann", "0 100 0 0", "revise 81 0 53 84")])
      == "Learned the most: nobody."
  })
}

test "a presenter who missed their turn can learn, and a town that they got wrong counts 0" {
  with_server(() => {
    _ = start_contest()
    wait(181s)
    expect learning_verdicts([
      ("ann", none, "revise 81 60 53 100"),
      ("bob", "64 0 36 76", "keep"),
      ("cy", "81 0 53 53", "keep"),
    ]) == "Learned the most: ann, who beat their own map by 60 percentage points."
  })
}

test "a chance that's past the true odds counts by how near it is, and a tie is shared" {
  with_server(() => {
    _ = start_contest()
    expect learning_verdicts([
      ("ann", "47 0 27 79", "revise 64 0 36 79"),
      ("bob", "64 0 36 76", "keep"),
      ("cy", "81 0 53 53", "revise 81 0 53 89"),
    ]) == "Learned the most: ann and cy, who beat their own map by 26 percentage points."
  })
}

test "one percentage point is enough to have learned the most" {
  with_server(() => {
    _ = start_contest()
    expect learning_verdicts([
      ("ann", "47 0 27 79", "keep"),
      ("bob", "64 0 36 76", "revise 65 0 36 76"),
      ("cy", "81 0 53 53", "keep"),
    ]) == "Learned the most: bob, who beat their own map by 1 percentage point."
  })
}

test "a contest's learning is the sum of its rounds, each by that round's own maps" {
  with_server(() => {
    _ = start_contest()
    _ = learning_verdicts(nonsense_from_cy)
    for name in cast { _ = send(name, "next") }
    expect learning_verdicts([
      ("bob", "22 31 18 45", "revise 40 49 67 45"),
      ("cy", "40 49 60 0", "keep"),
      ("ann", "22 27 67 45", "keep"),
    ]) == "Learned the most: bob, who beat their own map by 85 percentage points."

    // The last round's verdict is followed by the contest's.
    for name in cast { _ = send(name, "next") }
    expect learning_verdicts([
      ("cy", "60 40 50 22", "keep"),
      ("ann", "0 0 67 61", "revise 60 40 67 61"),
      ("bob", "60 40 34 50", "revise 0 0 0 0"),
    ]) == """
      Learned the most: ann, who beat their own map by 100 percentage points.
      Learned the most: ann, who beat their own map by 126 percentage points.
      """
  })
}
