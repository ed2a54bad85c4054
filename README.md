# The Vanishing Forecaster

A forecasting contest for three to six presenters, served over TCP. Computers can fill all of the seats but one. Everyone studies the same weather map, but can't see the storms in the color of their own jacket. In turn they announce a chance of rain for four towns, then each gets one private revision, and the storms move. Honest odds earn the most, and the results show who was overconfident and who learned the most from colleagues.

## Playing
Build the server and start it:

    stet build
    tmp/main --listen 127.0.0.1:9000

Each player connects with any line-by-line client, such as `nc 127.0.0.1 9000`, and types:

| Command | What it does |
|-|-|
| `join ann`, `join ann upstairs` | Takes a seat in the studio `main`, or in one that you name. Each studio has its own contest |
| `invite`, `invite sunny`, `dismiss sunny-1` | Seats a computer presenter, or sends one away, while there's no contest on |
| `start` | Begins a contest, once there are three to six presenters. It has a round for each of them |
| `forecast 70 5 40 90` | In your turn, announces the chances for Ashby, Corfe, Dover and Elgin |
| `revise 80 5 55 90`, `keep` | Once all have spoken, locks in your final chances in private |
| `next` | Goes on to the next round, once you've read the results |
| `why ashby`, `why a`, `why` | At any point in a contest, or after it, shows you the working behind your own odds for a town, or for all four |
| `look`, `rules`, `help`, `quit` | Shows your map again, explains how to read it, lists the commands, or leaves |

A telnet client works too. Options at the start of a line, each the byte `FF`, one of `FB` to `FE` and one more byte that isn't a line ending, are ignored and not answered, though they count toward the line's 256 bytes. No other telnet sequence is understood.

Part of a map looks like this. `R7` is a red storm with a 7 in 10 chance of lasting, and `[A]` is Ashby.

    | .  .  . R5  .  .  .  .  .  .  .  .  .  .  .  .  . |
    | .  . R7  .  .  .  .  .  .  .  .  .  .  .  .  .  . |
    | .  .  .  .  .  .  .  .  .  .  .  .  .  .  .  .  . |
    | .  .  .  .  .  .  .  .  .  . R8  . B5 B5  .  .  . |
    | .  .  . [A] .  .  .  .  .  .  .  .  .  .  .  .  . |
    The wind will carry each storm 3 squares south (down) vvv
    Your jacket is green, so you can't see green storms.

On that map, `why ashby` answers:

    Storms that can wet Ashby:
    R7, 3 north and 1 west: 47%
    R5, 4 north: 33%
    Together they give 64%.

Each line has a storm, where it is from the town, and its chance of lasting and wetting the town. Storms in your own color are neither listed nor counted, so the true odds may be higher. While the results are up, you get the answer from before the storms moved. If you play to the end, you get the last round's answers until you leave or the studio's next contest starts. Nobody else is told that you asked, and the clock keeps running.

A chance earns 10,000 points less the square of its miss, so 70% earns 9,100 if it rains and 5,100 if it doesn't. The announced chance counts once, and the final one three times.

Whoever beat their own map by the most percentage points learned the most. Your own odds are what the storms that you can see give, and each town counts by how much nearer your final chance is to the true odds than those are, or 0 if it's no nearer. A round counts only if a colleague announced a forecast, and the verdict earns no points. The server can't tell a lucky guess from listening, so a guess that comes nearer counts just as much.

`--time-limit 90s` sets the time for each step, which is otherwise three minutes. `--seed 7` gives every contest the same maps, in place of new and secret ones. There are no accounts, and nothing is saved.

You miss a step if its time runs out while it's waiting for your announcement, your revision or your `next`. After two misses in a row you're warned, if the contest is still on, and at the third you're disconnected, just as if you had quit. Only an accepted `forecast`, `revise`, `keep` or `next`, or a new contest, clears your count, and somebody else's turn neither counts nor clears it. So someone who goes quiet costs the others three time limits in a contest at most. A player who moves at the last moment can still slow a contest, by a time limit for each of their steps. That's three in each round and two in the last, so 17 with six presenters, or 51 minutes at the usual limit.

A studio takes 120 comings and goings at once, and then 50 a second. Past that, each `join`, `invite` or `dismiss` still takes effect, but whoever typed it waits a moment for the reply, and for their next line to be read. Everyone hears every one, and a player who reads at 10 KB a second keeps up, however long a flood lasts. Someone who stops reading may be dropped, and never delays anyone.

Nothing stops one person from taking two seats, and the second shows them their hidden storms. So the game is for people who trust each other. `--seed` is for practice, since every studio then gets the same maps.

## Playing alone
Connect, take a seat and invite two or more computer presenters:

    join ann
    invite sunny
    invite careful
    start

| Style | It announces | Its final chance |
|-|-|-|
| `sunny`, the easiest to beat | Half of its own odds, rounded down | The same |
| `stubborn` | Its own odds | The same |
| `careful`, which a plain `invite` seats | Its own odds | Halfway from those to the highest chance announced for that town in the round, rounded down |

A computer wears a jacket, misses the storms in its color and is scored like anyone else. It moves at once, so the contest goes at your pace. If someone joins a full studio between contests, the computer that arrived last gives up its seat. To practice apart from others, name a studio, as in `join ann practice`.

## What's proved
The proofs cover a contest's own rules, and when a studio takes a person's seat away. Reading commands, seating people and computers, and sending each player the messages that they're due are only tested. So is working out odds from storms, wherever odds come up below.

- **Honest odds earn the most.** Whatever you believe, even if it isn't a whole percentage, a chance that's nearer to it earns more points on average. That holds for each town, announced or final, whatever your other chances are. Giving no forecast never earns more.
- **You're paid for your own forecasts, by that rule.** What you announce or lock in is recorded as yours. Your total starts at 0, and changes only as the weather moves, by what those forecasts earn. Printing the points and ranking them are only tested.
- **With the same final forecast, what you announced doesn't change what you learned in a round.** You learned something exactly when a colleague announced a forecast and, at some town, your final chance is nearer to the true odds than your own map's odds are. Learning earns no points. How much you learned, in a round or a contest, and who learned the most are only tested.
- **Your map has no storm in your jacket's color,** and has all of the others. The opening map, `look`, `why` and the results each use their reader's own map. Drawing it is only tested.
- **Before the weather moves, the opening map, `look` and `why` give away no secret.** Each would be the same, to the letter, if the storms hidden from you or anyone's revision were different. That no other message gives one away is only tested, apart from the next two rules.
- **When you lock in, the others are told only that you have,** unless you're the last, and the results follow.
- **A computer's moves give away only its announcement.** When it locks in, you're told only that it has.
- **Asking `why` changes nothing in a contest, and nobody else is told.** The answer is the same at every step of a round, and even with the results up or the contest over it doesn't depend on the storms in your color. Who may still ask after a contest is only tested. Its search for a town's storms finds all of those on your map that can wet that town, and no others. Writing the answer is only tested: that it lists those storms, for the town that you asked about, in order and with the right chances and total.
- **A round takes announcements one at a time, in order, and then one revision each.** Your announcement is accepted in your turn, and your revision once all have spoken. At any other time they're refused, and change nothing. An announcement or a locked forecast never changes, and the weather moves once, after every forecast is locked. That you hear the earlier forecasts is only tested.
- **Nobody speaks for you.** You lose your turn or your revision only if you've left or been disconnected, or the time for that step has run out. Even then no forecast is made up for you: your turn passes in silence, or your announcement stands. No computer takes your turn, your revision or your place in a contest.
- **A studio takes your seat only if you leave, or miss a third step.** You miss a step just when it's found to be overdue while it's waiting for you, and only your own accepted move or a new contest clears your count. The third miss always costs the seat. The warning, closing the connection, and that no flood can get a steady reader disconnected or make them miss three steps are only tested.
- **A computer never cheats.** Its announcement and its final forecast are just what the table of styles gives, from its own map and the round's announcements. The storms in its color, anyone's revision and the weather play no part.
- **Nobody waits for a computer.** It makes each move as soon as that move is due. While any person is there, one of them has the turn, a revision to make or results to finish reading.
- **The seed fixes each round's map, but not its weather.** The storms move by fresh dice, which neither a forecast nor the seed can sway. The code that writes messages can't read the seed's number. That the rounds' maps differ, and that the storms move by the odds that players are told, are only tested.
- **Nobody can buy time.** The clock restarts only when a turn has been taken, the weather has moved or a round has begun, and a contest that's found to be overdue always moves on. The time that a step is given, finding the overdue contests, and that nobody waits for those who have left are only tested.

## What's only tested or checked
- A chance is checked to be a whole number from 0 to 100 as it's read, and a person's name to be letters and digits. A contest checks on every move that its player is one of the presenters.
- The compiler checks that storms are read only for the opening map, `look`, `why`, a computer's moves, the weather and the results. src/main.stet lists those functions, and a new way to read storms has to be allowed in package.stet. That doesn't stop code from passing one player's map on to another, or making the storms public or printable, which only tests would notice. Nothing checks whether the time that a reply takes gives a secret away.
- src/model.tests is a plain version of a studio. Over long runs of random moves, each player has to be sent exactly what it says, and the same commands have to be refused. It works out own odds, the answers to `why`, learning, missed steps and the computers' seats and forecasts for itself. It shares the real code's maps, true odds, table layout, test of overconfidence and naming of the winners, and doesn't have the words of a refusal.
- Other tests cover each square of a map, that the results show every storm that lasted but for the jacket's, that no jacket misses more storms in the long run, that it rains as often as the true odds say, the verdicts on overconfidence and learning, and that a contest ends whatever its players do.
- src/scenes/ runs the server on a simulated network, with players who act at once, go quiet, flood a slow reader, stop reading or drop out. Two who type at once have to be sent what they would be if one had gone first. It covers the flags, and checks that with another seed, nothing that a presenter is sent before the weather moves is different but their own map and its working.
- test/contests.py plays 120 contests at once against the built server, and works out the odds, the answers to `why`, the points and who learned the most for itself, from the printed maps. It then plays 120 more, each alone against five computers, and checks their final forecasts and points. test/floods.py floods a player who reads at 10 KB a second. test/full_server.py fills the server until it turns a player away, and test/full_memory.py checks that a full house of players who flood it and never read can't use up its memory.
