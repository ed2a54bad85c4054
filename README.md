# The Vanishing Forecaster

A forecasting contest for three to six players, served over TCP. Everyone studies the same weather map, but can't see the storms in the color of their own jacket. In turn they announce a chance of rain for four towns, then each gets one private revision, and the storms move. Honest odds earn the most, and the results show who was overconfident and who learned the most from colleagues.

## Playing
Build the server and start it:

    stet build
    tmp/main --listen 127.0.0.1:9000

Each player connects with any line-by-line client, such as `nc 127.0.0.1 9000`, and types:

| Command | What it does |
|-|-|
| `join ann`, `join ann upstairs` | Takes a seat in the studio `main`, or in one that you name. Each studio has its own contest |
| `start` | Begins a contest, once three to six have joined. It has a round for each player |
| `forecast 70 5 40 90` | In your turn, announces the chances for Ashby, Corfe, Dover and Elgin |
| `revise 80 5 55 90`, `keep` | Once all have spoken, locks in your final chances in private |
| `next` | Goes on to the next round, once you've read the results |
| `look`, `rules`, `help`, `quit` | Shows your map again, explains how to read it, lists the commands, or leaves |

Part of a map looks like this. `R7` is a red storm with a 7 in 10 chance of lasting, and `[A]` is Ashby.

    | .  .  . R5  .  .  .  .  .  .  .  .  .  .  .  .  . |
    | .  . R7  .  .  .  .  .  .  .  .  .  .  .  .  .  . |
    | .  .  .  .  .  .  .  .  .  .  .  .  .  .  .  .  . |
    | .  .  .  .  .  .  .  .  .  . R8  . B5 B5  .  .  . |
    | .  .  . [A] .  .  .  .  .  .  .  .  .  .  .  .  . |
    The wind will carry each storm 3 squares south (down) vvv
    Your jacket is green, so you can't see green storms.

A chance earns 10,000 points less the square of its miss, so 70% earns 9,100 if it rains and 5,100 if it doesn't. The announced chance counts once, and the final one three times.

`--time-limit 90s` sets the time for each step, which is otherwise three minutes. `--seed 7` gives every contest the same maps, in place of new and secret ones. There are no accounts, and nothing is saved.

## What's proved
- **Honest odds earn the most.** Whatever you believe, even if it isn't a whole percentage, a chance that's nearer to it earns more on average. That holds for each town, announced or final, whatever your other chances are. Giving no forecast never earns more. Paying each player for their own forecasts is only tested.
- **A presenter's view of the map has no storm in their jacket's color,** and has all of the others. Drawing that view, and sending it to the right player, are only tested.
- **A round takes announcements one at a time, in order, and then one revision each.** An announcement or a locked forecast never changes, and the round's weather moves once, after every forecast is locked. Matching a player to their place in the order is only tested.
- **A round gives out no revision before its weather moves.** Its map, its announcements and whose move it is don't depend on what a revision says. That the messages to other players don't either is only tested.

## What's only tested or checked
- A chance is checked to be a whole number from 0 to 100 as it's read.
- Tests cover the map's layout, that it rains as often as the true odds say, the verdicts on overconfidence and learning, and that a contest ends whatever its players do.
- src/main.tests runs the server on a simulated network, with players who act at once, go quiet or drop out. test/contests.py plays 120 contests at once against the built server, and works out the odds and points for itself.
