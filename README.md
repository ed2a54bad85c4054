# The Vanishing Forecaster

This is a forecasting game for three to six weather presenters, in which honest odds earn the most points. You can play with friends, or alone against computers. It's a TCP server, which players reach with any line-by-line client, such as `nc` or `telnet`.

Everyone studies the same weather map, but can't see the storms in the color of their own jacket. In turn, they announce a chance of rain for four towns, so you have to listen to your colleagues to find out what you're missing. Then everyone gets one private revision, and the storms move. The results show the points, who was overconfident and who learned the most.

## A first game
Build the server, and start it with seed 7, which gives the maps that are used here:

```sh
stet build
tmp/main --listen 127.0.0.1:9000 --seed 7
```

In another terminal, connect with `nc 127.0.0.1 9000`. Type each line that's marked `>`, without the mark. You have three minutes for each step. First take a seat, invite two computers and start:

    THE VANISHING FORECASTER
    Your jacket hides one color of the weather map. Honest odds earn the most.
    Type 'join NAME' to play, 'rules' to learn how, or 'help' for the commands.
    > join ann
    ann walks in. In the studio: ann.
    Waiting for 2 more presenters. Type 'invite' to add a computer presenter.
    > invite sunny
    sunny-1 walks in. In the studio: ann, sunny-1.
    Waiting for 1 more presenter. Type 'invite' to add a computer presenter.
    > invite careful
    careful-2 walks in. In the studio: ann, sunny-1, careful-2.
    Anyone can type 'start' to begin.
    > start
    ann starts the contest.

    === ROUND 1 OF 3 ===
    +---------------------------------------------------+
    | .  .  .  .  .  .  .  .  .  .  .  .  .  .  .  .  . |  [A] Ashby
    | .  .  .  .  .  .  .  .  .  .  .  .  .  .  .  .  . |  [C] Corfe
    | .  .  .  .  .  .  .  .  .  .  .  .  .  .  .  .  . |  [D] Dover
    | .  .  .  .  .  .  .  .  . G4  .  .  .  .  .  .  . |  [E] Elgin
    | .  .  . G7  .  .  .  .  .  .  .  .  . G8  .  .  . |
    | .  .  .  .  .  .  .  .  .  .  .  . B5 B5  .  .  . |
    | .  .  . [A] .  .  .  .  .  .  .  .  .  .  .  .  . |
    | .  .  .  .  .  .  .  .  . [D] .  .  .  .  .  .  . |
    | .  .  .  .  .  . [C] .  .  .  .  . [E] .  .  .  . |
    | .  .  .  .  .  .  .  .  .  .  .  .  .  .  .  .  . |
    | .  .  .  .  .  .  .  .  .  .  .  .  .  .  .  .  . |
    +---------------------------------------------------+
    The wind will carry each storm 3 squares south (down) vvv
    Your jacket is red, so you can't see red storms.
    Order: ann (red), sunny-1 (green), careful-2 (blue).

    YOUR TURN. Type 'forecast A C D E', each town's % chance of rain. [180s]

`[A]` is the town of Ashby. The `G7` above it is a green storm with a 7 in 10 chance of lasting. Ask `why` to see what that means for Ashby, and then announce your chances for Ashby, Corfe, Dover and Elgin:

    > why ashby
    Storms that can wet Ashby:
    G7, 2 north: 47%
    Together they give 47%.
    > forecast 47 0 27 79
    ann (red) says: Ashby 47%, Corfe 0%, Dover 27%, Elgin 79%.
    sunny-1 is on air.
    sunny-1 (green) says: Ashby 32%, Corfe 0%, Dover 18%, Elgin 38%.
    careful-2 is on air.
    careful-2 (blue) says: Ashby 81%, Corfe 0%, Dover 53%, Elgin 53%.

    Announced                Ashby    Corfe    Dover    Elgin
    ann (red)                  47%       0%      27%      79%
    sunny-1 (green)            32%       0%      18%      38%
    careful-2 (blue)           81%       0%      53%      53%

    IN PRIVATE: Type 'revise A C D E' to change your chances, or 'keep'. [180s]
    sunny-1 has locked in.
    careful-2 has locked in.

careful-2 gave Ashby and Dover more than your map can explain, so it must see red storms there. Raise those two:

    > revise 81 0 53 79
    Locked: Ashby 81%, Corfe 0%, Dover 53%, Elgin 79%.

    === THE STORMS MOVE ===

Next comes a map of where the storms went, which is left out here, and then the results:

    Announced>final          Ashby    Corfe    Dover    Elgin   Points    Total
    The weather               RAIN      dry      dry     RAIN
    The true odds              81%       0%      53%      84%
    ann (red)                47>81      0>0    27>53    79>79  145,188  145,188
    sunny-1 (green)          32>32      0>0    18>18    38>38  124,832  124,832
    careful-2 (blue)         81>81      0>0    53>53    53>66  141,643  141,643

    Overconfident: sunny-1 said 18% for Dover, where the true odds were 53%.
    Learned the most: ann, who beat their own map by 60 percentage points.

    Type 'next' when you're ready for round 2. [180s]

**The seed doesn't fix the weather.** So the map of where the storms went and the notes under it, the row `The weather`, and the columns `Points` and `Total` may be different for you. Every other line will be the same.

There are two more rounds. To play them, type `next`, `forecast 40 49 67 45` and `keep`, and then `next`, `forecast 60 40 67 61` and `keep`, or give chances of your own. The final standings follow, and their points and winner depend on the weather too. Type `quit` to leave, and stop the server with Ctrl-C.

## How to play
For a real game, leave out `--seed`, and every contest gets new and secret maps. `--time-limit 90s` changes the time for each step. Each player connects to the address that you give `--listen`, and types these commands:

| Command | What it does |
|-|-|
| `join ann`, `join ann upstairs` | Takes a seat in the studio `main`, or in one that you name. Each studio has its own contest |
| `invite`, `invite sunny`, `dismiss sunny-1` | Seats a computer presenter, or sends one away, while there's no contest on |
| `start` | Begins a contest, once there are three to six presenters. It has a round for each of them |
| `forecast 70 5 40 90` | In your turn, announces the chances for Ashby, Corfe, Dover and Elgin |
| `revise 80 5 55 90`, `keep` | Once all have spoken, locks in your final chances in private |
| `next` | Goes on to the next round, once you've read the results |
| `why ashby`, `why a`, `why` | Shows you the working behind your own odds for a town, or for all four |
| `look`, `rules`, `help`, `quit` | Shows your map again, explains how to read it, lists the commands, or leaves |

### Your odds
The *true odds* are what someone who saw every storm would forecast, to the nearest percent. Your *own odds* are worked out in the same way from just the storms that you can see, so the true odds may be higher.

`why` lists each storm on your map that can wet the town, where it is from the town, and its chance of lasting and wetting the town. The last line gives your own odds. You can ask at any point in a contest. Nobody else is told that you asked, and the clock keeps running. While the results are up, you get the answer from before the storms moved. If you play to the end, you get the last round's answers until you leave or the studio's next contest starts.

### Points and verdicts
A chance earns 10,000 points less the square of its miss, so 70% earns 9,100 if it rains and 5,100 if it doesn't. The announced chance counts once, and the final one three times.

The two verdicts go by the true odds and not by the weather, and they earn no points. You were overconfident if a final chance gave rain, or a dry day, at least 75%, and that's at least 20 percentage points more than the true odds did.

Whoever beat their own map by the most percentage points learned the most. Each town counts by how much nearer your final chance is to the true odds than your own odds are, or 0 if it's no nearer. A round adds up its towns, and a contest adds up its rounds. A round counts only if you have a final forecast, and a colleague announced one.

### Computers
Computers can fill all of the seats but one. A computer wears a jacket, misses the storms in its color and is scored like anyone else. It moves at once, so the contest goes at your pace. If someone joins a full studio between contests, the computer that arrived last gives up its seat.

| Style | It announces | Its final chance |
|-|-|-|
| `sunny`, the easiest to beat | Half of its own odds, rounded down | The same |
| `stubborn` | Its own odds | The same |
| `careful`, which a plain `invite` seats | Its own odds | Halfway from those to the highest chance that anyone, itself included, announced for that town in the round, rounded down |

### The clock
You miss a step if its time runs out while it's waiting for your announcement, your revision or your `next`. After two misses in a row you're warned, if the contest is still on, and at the third you're disconnected, just as if you had quit. Only an accepted `forecast`, `revise`, `keep` or `next`, or a new contest, clears your count. Somebody else's turn neither counts nor clears it.

## Limits
- **Honest odds earn the most points on average, which isn't the same as the best chance of coming first.** A bolder forecast can win more often, though it earns less in the long run.
- **The server can't tell a lucky guess from listening.** A guess that comes nearer to the true odds counts as learning too.
- **The game is for people who trust each other.** Nothing stops one person from taking two seats, and the second shows them their hidden storms. `--seed` is for practice, since every contest in every studio then gets the same maps.
- **There are no accounts, and nothing is saved.** Nobody can join a studio during its contest, so if you lose your connection, you can't come back until it's over.
- **Others can slow a contest down.** Someone who goes quiet costs you three time limits in each contest at most. A player who always moves at the last moment costs a time limit for each of their steps. That's three in each round and two in the last, so 17 with six presenters, or 51 minutes at the usual limit.
- **A studio takes 120 comings and goings at once, and then 50 a second.** Past that, each `join`, `invite` or `dismiss` still takes effect, but whoever typed it waits a moment for the reply, and for their next line to be read. Everyone hears every one, and a player who reads at 10 KB a second keeps up, however long a flood lasts.
- **You have to keep reading.** You're dropped if you read nothing for a minute while the server is waiting to send, or if 64 KB of news is waiting for you. That never delays anyone else.
- **An idle connection may be dropped.** A visitor with no seat, or anyone partway through a line, is dropped after ten quiet minutes. When the server is full, a visitor who has typed nothing yet can be dropped within seconds to make room. A quiet player keeps their seat between contests, so one person with many connections can fill the server.
- **A line can have 256 bytes at most.** Telnet's options at the start of a line count toward that, but are otherwise ignored, and aren't answered. Each is the byte `FF`, one of `FB` to `FE`, and one more byte that isn't a line ending. No other telnet sequence is understood.

## What's proved
`stet prove` shows that these rules hold for every input. They're about a contest's own rules, and when a studio takes a seat away. The next section lists the jobs around them that have no proof.

- **Honest odds earn the most.** Whatever you believe, even if it isn't a whole percentage, a chance that's nearer to it earns more points on average. That holds for each town, announced or final, whatever your other chances are. Giving no forecast never earns more.
- **You're paid for your own forecasts, by that rule.** What you announce or lock in is recorded as yours. Your total starts at 0, and changes only as the weather moves, by what those forecasts earn.
- **With the same final forecast, what you announced doesn't change what you learned in a round.** You learned something exactly when a colleague announced a forecast and, at some town, your final chance is nearer to the true odds than your own odds are. Learning earns no points.
- **The map that's drawn for you is made from all of the storms but those in your jacket's color.** The opening map, `look`, `why` and the results each use their reader's own map.
- **Before the weather moves, the opening map, `look` and `why` give away no secret.** Each would be the same, to the letter, if the storms hidden from you or anyone's revision were different.
- **When you lock in, the others are told only that you have,** unless you're the last, and the results follow.
- **Asking `why` changes nothing in a contest, and nobody else is told.** The answer is the same at every step of a round, and even with the results up or the contest over it doesn't depend on the storms in your color. Its search for a town's storms finds all of those on your map that can wet that town, and no others.
- **A round takes announcements one at a time, in order, and then one revision each.** Your announcement is accepted in your turn, and your revision once all have spoken. At any other time they're refused, and change nothing. An announcement or a locked forecast never changes, and the weather moves once, after every forecast is locked.
- **Nobody speaks for you.** You lose your turn or your revision only if you've left or been disconnected, or the time for that step has run out. Even then no forecast is made up for you: your turn passes in silence, or your announcement stands. No computer takes your turn, your revision or your place in a contest.
- **A studio takes your seat only if you leave, or miss a third step.** You miss a step just when it's found to be overdue while it's waiting for you, and only your own accepted move or a new contest clears your count. The third miss always costs the seat.
- **Nobody can buy time.** The clock restarts only when a turn has been taken, the weather has moved or a round has begun, and a contest that's found to be overdue always moves on.
- **A computer never cheats.** Its announcement and its final forecast are just what the table of styles gives, from its own map and the round's announcements. The storms in its color, anyone's revision and the weather play no part.
- **A computer's moves give away only its announcement.** When it locks in, you're told only that it has.
- **Nobody waits for a computer.** It makes each move as soon as that move is due. While any person is there, one of them has the turn, a revision to make or results to finish reading.
- **The seed fixes each round's map, but not its weather.** The storms move by fresh dice, which neither a forecast nor the seed can sway. The code that writes messages can't read the seed's number.

Three things are checked every time instead. A chance is checked to be a whole number from 0 to 100 as it's read, and a person's name to be letters and digits. A contest checks on every move that its player is one of the presenters.

## What's only tested
These jobs have tests, but no proof.

- **Odds.** Tests check how odds are worked out from storms, wherever odds come up above, and that the storms move by the odds that players are told.
- **Maps.** Tests check how a map is drawn, that the rounds' maps differ, and that no jacket misses more storms in the long run.
- **Results.** Tests check how points are printed and ranked, who was overconfident, how much you learned in a round or a contest, and who learned the most.
- **The words of `why`.** Tests check that it lists the storms that were found, for the town that you asked about, in order and with the right chances and total. They also check who may still ask after a contest.
- **Commands and messages.** Tests check how commands are read, how people and computers are seated, and that you're sent the messages that you're due, including the earlier forecasts.
- **Secrets in other messages.** Tests check that no other message gives away a storm or a revision. The compiler does check that storms are read only for the opening map, `look`, `why`, a computer's moves, the weather and the results. But that doesn't stop code from passing one player's map on to another, or making the storms public or printable. Nothing checks whether the time that a reply takes gives a secret away.
- **Time.** Tests check how long a step is given, that overdue contests are found, and that nobody waits for those who have left. They also check the warning at a second miss, and that a third closes the connection.
- **Floods.** Tests check that a flood can't get a steady reader disconnected, or make them miss three steps.

`stet test --scripts` runs all of the tests. Most modules have their own beside them, and these cover the program as a whole:

- src/model.tests is a plain version of a studio. Over long runs of random moves, each player has to be sent exactly what it says, and the same commands have to be refused. It works out own odds, the answers to `why`, learning, missed steps and the computers' seats and forecasts for itself. It shares the real code's maps, true odds, table layout, test of overconfidence and naming of the winners, and doesn't have the words of a refusal.
- The tests in src/scenes/ run the server on a simulated network, with players who act at once, go quiet, flood a slow reader, stop reading or drop out. One of them plays the first round that's shown above.
- The scripts in test/ run the built server. contests.py plays 120 contests at once and works out the odds, the answers to `why`, the points and who learned the most for itself. It then plays 120 more against computers. floods.py floods a player who reads at 10 KB a second. full_server.py fills the server until it turns a player away, and full_memory.py checks that a full house of players who never read can't use up its memory.
