# The Vanishing Forecaster

A forecasting contest for three to six presenters, served over TCP. Computers can fill all of the seats but one. Everyone studies the same weather map, but can't see the storms in the color of their own jacket. In turn they announce a chance of rain for four towns, then each gets one private revision, and the storms move. Honest odds earn the most, and the results show who was overconfident and who learned the most from colleagues.

## Playing
Build the server and start it:

    stet build
    tmp/main --listen 127.0.0.1:9000

Each player connects with any line-by-line client, such as `nc 127.0.0.1 9000`, and types:

| Command | What it does |
|-|-|
| `join ann`, `join ann upstairs` | Takes a seat in the studio `main`, or in one that you name. Each studio has its own contest |
| `invite`, `invite sunny`, `dismiss sunny-1` | Seats a computer presenter, or sends one away, while there's no contest on |
| `start` | Begins a contest, once there are three to six presenters. It has a round for each of them |
| `forecast 70 5 40 90` | In your turn, announces the chances for Ashby, Corfe, Dover and Elgin |
| `revise 80 5 55 90`, `keep` | Once all have spoken, locks in your final chances in private |
| `next` | Goes on to the next round, once you've read the results |
| `why ashby`, `why a`, `why` | At any point in a contest, shows you the working behind your own odds for a town, or for all four |
| `look`, `rules`, `help`, `quit` | Shows your map again, explains how to read it, lists the commands, or leaves |

Part of a map looks like this. `R7` is a red storm with a 7 in 10 chance of lasting, and `[A]` is Ashby.

    | .  .  . R5  .  .  .  .  .  .  .  .  .  .  .  .  . |
    | .  . R7  .  .  .  .  .  .  .  .  .  .  .  .  .  . |
    | .  .  .  .  .  .  .  .  .  .  .  .  .  .  .  .  . |
    | .  .  .  .  .  .  .  .  .  . R8  . B5 B5  .  .  . |
    | .  .  . [A] .  .  .  .  .  .  .  .  .  .  .  .  . |
    The wind will carry each storm 3 squares south (down) vvv
    Your jacket is green, so you can't see green storms.

On that map, `why ashby` answers:

    Storms that can wet Ashby:
    R7, 3 north and 1 west: 47%
    R5, 4 north: 33%
    Together they give 64%.

Each line has a storm, where it is from the town, and its chance of lasting and wetting the town. Storms in your own color are neither listed nor counted, so the true odds may be higher. While the results are up, you get the answer from before the storms moved. Nobody else is told that you asked, and the clock keeps running.

A chance earns 10,000 points less the square of its miss, so 70% earns 9,100 if it rains and 5,100 if it doesn't. The announced chance counts once, and the final one three times.

Whoever beat their own map by the most percentage points learned the most. Your own odds are what the storms that you can see give, and each town counts by how much nearer your final chance is to the true odds than those are, or 0 if it's no nearer. A round counts only if a colleague announced a forecast, and the verdict earns no points. The server can't tell a lucky guess from listening, so a guess that comes nearer counts just as much.

`--time-limit 90s` sets the time for each step, which is otherwise three minutes. `--seed 7` gives every contest the same maps, in place of new and secret ones. There are no accounts, and nothing is saved.

Nothing stops one person from taking two seats, and the second shows them their hidden storms. So the game is for people who trust each other. `--seed` is for practice, since every studio then gets the same maps.

## Playing alone
Connect, take a seat and invite two or more computer presenters:

    join ann
    invite sunny
    invite careful
    start

| Style | It announces | Its final chance |
|-|-|-|
| `sunny`, the easiest to beat | Half of its own odds, rounded down | The same |
| `stubborn` | Its own odds | The same |
| `careful`, which a plain `invite` seats | Its own odds | Halfway from those to the highest chance announced for that town in the round, rounded down |

A computer wears a jacket, misses the storms in its color and is scored like anyone else. It moves at once, so the contest goes at your pace. If someone joins a full studio between contests, the computer that arrived last gives up its seat. To practice apart from others, name a studio, as in `join ann practice`.

## What's proved
The proofs are about a contest, from the name and forecast that it's given to the messages that it writes. Reading commands, seating people and computers, and carrying each message to its player's connection are only tested.

- **Honest odds earn the most.** Whatever you believe, even if it isn't a whole percentage, a chance that's nearer to it earns more on average. That holds for each town, announced or final, whatever your other chances are. Giving no forecast never earns more.
- **You're paid for your own forecasts, by that rule.** What you announce or lock in goes on your own card. Your total starts at 0, and changes only as the weather moves, by what that card earns. Printing the points and ranking them are only tested.
- **With the same final forecast, what you announced doesn't change what you learned in a round.** It's more than 0 just when a colleague announced a forecast, and your final is nearer to the true odds than your own odds are at some town. Your own odds come from your own view of that round's map, and learning earns no points. Working out odds from storms, the number of percentage points, adding up the rounds and naming who has the most are only tested.
- **A presenter's view of the map has no storm in their jacket's color,** and has all of the others. The opening map, `look`, `why` and the results each use their reader's own view, and are addressed to nobody else. Drawing the view is only tested.
- **Before the weather moves, the opening map, `look` and `why` give away no secret.** Each is the same, to the letter, whatever the seed, the storms hidden from its reader and anyone's revision are. The compiler checks that no other message, apart from the results and a computer's two moves, calls a function that reads the storms. src/main.stet lists those functions, and a new one can't be called until it's allowed in package.stet. Making a map's storms public or printable would get around that, and only tests would notice. How long a reply takes isn't covered.
- **Asking `why` changes nothing in a contest, and only you are answered.** The answer is the same at every step of a round, and even with the results up it doesn't depend on the storms in your color. The storms that it picks to list are just those on your map that have a chance of wetting the town. Working out those chances, their order, the words, and that the last line is what the listed storms give together are only tested.
- **A round takes announcements one at a time, in order, and then one revision each.** Your announcement is accepted in your turn, and your revision once all have spoken. At any other time they're refused, and change nothing. An announcement or a locked forecast never changes, and the weather moves once, after every forecast is locked. That you hear the earlier forecasts is only tested.
- **Nobody speaks for you.** You lose your turn or your revision only if you've left, or the time for that step has run out. Even then no forecast is made up for you: your turn passes in silence, or your announcement stands. No computer takes your turn, your revision or your place in a contest.
- **A computer never cheats.** Its announcement and its final forecast are just what the table of styles gives, from its own view of that round's map and the round's announcements. So no storm in its color, revision or weather plays a part. Working out its own odds from that view is only tested.
- **A computer's moves give away only its announcement.** That's all that you're told of its map, and when it locks in you're told only that it has.
- **Nobody waits for a computer.** Once a contest has started, and after each move, departure or deadline, it isn't a computer's turn and none has a revision to make. While any person is there, one of them has the turn, a revision to make or results to finish reading.
- **A round gives out no revision before its weather moves.** Until then, when you lock in, the others are told only that you have.
- **Each round has the map that the seed gives for its number, and fresh dice.** The weather comes from that map and those dice alone, so neither a forecast nor the seed can sway the dice. The compiler checks that once the seed has been read, no message can hold its number. That the rounds' maps differ, and that the storms move by the odds that players are told, are only tested.
- **Nobody can buy time.** The clock restarts only when a turn has been taken, the weather has moved or a round has begun, and a contest that's found to be overdue always moves on. The time that a step is given, finding the overdue contests, and that nobody waits for those who have left are only tested.

## What's only tested or checked
- A chance is checked to be a whole number from 0 to 100 as it's read, and a person's name to be letters and digits. A contest checks on every move that its player is one of the presenters.
- src/model.tests is a plain version of a studio. Over long runs of random moves, each player has to be sent exactly what it says, and the same commands have to be refused. It works out own odds, the answers to `why`, learning and the computers' seats and forecasts for itself. It shares the real code's maps, true odds, table layout, test of overconfidence and naming of the winners, and doesn't have the words of a refusal.
- Other tests cover each square of a map, that the results show every storm that lasted but for the jacket's, that no jacket misses more storms in the long run, that it rains as often as the true odds say, the verdicts on overconfidence and learning, and that a contest ends whatever its players do.
- src/main.tests runs the server on a simulated network, with players who act at once, go quiet, stop reading or drop out. Two who type at once have to be sent what they would be if one had gone first. It covers the flags, and checks that with another seed, nothing that a presenter is sent before the weather moves is different but their own map and its working.
- test/contests.py plays 120 contests at once against the built server, and works out the odds, the answers to `why`, the points and who learned the most for itself, from the printed maps. It then plays 120 more, each alone against five computers, and checks their final forecasts and points. test/full_server.py fills the server until it turns a player away, and test/full_memory.py checks that a full house of players who flood it and never read can't use up its memory.
