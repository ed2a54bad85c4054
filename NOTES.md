# Notes

## Rules that must always hold
1. I never earn more points on average by giving a final chance other than the one I believe, so the verdicts earn no points.
2. My map never shows anything in my jacket's color, and shows everything else. Before the weather moves, my seat finds out about its hidden storms only from what colleagues announce, computers included.
3. Forecasts are whole percentages, and they all lock before the weather moves. A locked forecast never changes.
4. We announce one at a time, and I hear the earlier forecasts before I give mine.
5. I get one revision, and nobody sees it until the weather has moved.
6. With the same final forecast, what I announced never changes how much I'm said to have learned.
7. A computer never cheats, keeps anyone waiting, or takes my turn or my revision. Its forecasts depend only on its style, its own map and the announcements that it has heard, and never on a storm in its color, anyone's revision or the weather.
8. `why` never lists or counts a storm in the color that I wore, even after the contest, and a town's last line is just what the storms listed above it give together. Asking changes nothing, the clock included, and nobody else is told that I asked.
9. Nobody can hold up a contest by going quiet or leaving. Someone who goes quiet and stays quiet costs the rest of us at most three time limits in a contest.
10. If I keep reading, at 10 KB a second or more, and make my moves, nothing that others send costs me my seat.

## Other rules
These are the rules that neither SPEC.md nor README.md gives.

### Lines and names
- A name, of a person or a studio, is 1 to 12 ASCII letters or digits. A person can't be called `nobody`, though a studio can. Names and commands are read in lower case, and a chance may end in `%`.
- A command that's refused, or a line that's too long, gets a line that begins `Sorry:`, and changes nothing.
- A line ends with LF or CRLF. Any other CR isn't a line ending, so it can be the last byte of a telnet option.
- A reply never overtakes earlier news, and an unfinished line doesn't hold the news up.

### Contests
- Jackets go by order of arrival: red, green, blue, yellow, purple, orange. They stay the same for a whole contest.
- After each round, whoever spoke first goes to the end of the order.
- A contest goes on while any person is left, and those who left keep their place in the standings. When the last person leaves, the studio is gone at once, with its computers and any contest.
- When a contest ends, its people and computers stay in the studio, and anyone can start another.

### Maps
- The eight storms are dealt among the jackets in play, so everyone misses at least one. Towns and the wind have no color. Players are never told the seed.
- A town's weather counts every storm, even one that's hidden on my results map.
- A storm that ends up over a town, under another that I can see, or off the edge is listed below my results map.

### Time
- Deadlines are checked once a second, and a move that arrives before that check still counts.
- A forecast that was never given earns nothing. Someone who missed their turn can still give a final forecast, and is then judged on learning like anyone else.
- The results stay up until the people are ready, or the time runs out.
- The warning for a second miss, and the goodbye for a third, come after all of that step's other news. A third miss costs the seat even if it ends the contest.
- Those who lose their seats together leave in speaking order, and don't hear of each other. A seat that's lost, and its name, are free at once, even if the player isn't reading.

### Verdicts
- A round shows each presenter's most overconfident chance, and a contest shows who had the most such chances.
- Whoever learned the most is named for each round and for the contest. If nobody learned more than 0, it's `Learned the most: nobody.`
- Ties share a rank or a verdict.

### Computers
- Anyone with a seat can invite a computer, unless the studio is full, or dismiss any of their studio's. Its name is its style, a hyphen, and the lowest number from 1 that no computer in that studio has, whatever its style.
- A computer is a presenter like any other for the order, the number of rounds, ranks and both verdicts, and its announcement counts as a colleague's. People are told of its comings, goings and moves as they would be of a person's, and still get the whole time for each step.
- The computers lock in, in speaking order, as soon as the revisions open. They need no `next`, and nobody is told that they're ready.
- A computer that makes room leaves first, and then the newcomer walks in, last in the order. A studio of six people refuses a newcomer.

### `why`
- A plain `why` gives the four towns in their usual order, with a blank line between them. Anything after `why` but one town's name or letter is refused. So is `why` with no seat, or from a newcomer between contests, whatever their name is.
- Each storm is given as the map draws it, with its distance north or south and then east or west, leaving out a 0, and its chance to the nearest percent. The likeliest comes first, and equal chances go by row from the top and then from the left. With none, it says only `The map shows no storm that can wet Corfe.`
- The last line is worked out from the unrounded chances. One that's exactly halfway between two percentages may be rounded either way, but always as that presenter's own odds are.
