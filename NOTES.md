# Notes

## Rules that must always hold
1. I never earn more on average by giving a final chance other than the one I believe, so the verdicts earn no points.
2. My map never shows anything in my jacket's color, and shows everything else.
3. Forecasts are whole percentages, and they all lock before the weather moves. A locked forecast never changes.
4. We announce one at a time, and I hear the earlier forecasts before I give mine.
5. I get one revision, and nobody sees it until the weather has moved.
6. Nobody can hold up a contest by going quiet or leaving.
7. With the same final forecast, what I announced never changes how much I'm said to have learned.
8. Before the weather moves, I find out about my hidden storms only from what colleagues announce, computers included.
9. A computer never cheats. Its forecasts depend only on its style, its own map and the announcements that it has heard, and never on a storm in its color, anyone's revision or the weather.
10. A computer never keeps anyone waiting, and never takes my turn or my revision.
11. Asking `why` changes nothing, the clock included, and nobody else is told that I asked.
12. The last line of a town's `why` is just what the storms listed above it give together.
13. `why` never lists or counts a storm in the color that I wore, even after the contest.
14. Someone who goes quiet and stays quiet costs the rest of us at most three time limits in a contest.
15. If I keep reading, at 10 KB a second or more, and make my moves, nothing that others send costs me my seat.

## Other rules
- A name, of a person or a studio, is 1 to 12 ASCII letters or digits. A person can't be called `nobody`, though a studio can. Names and commands are read in lower case, and a chance may end in `%`.
- A command that's refused gets a line that begins `Sorry:`, and changes nothing. So does a line of over 256 bytes.
- A line ends with LF or CRLF. Any other CR isn't a line ending, so it can be the last byte of a telnet option.
- A reply never overtakes earlier news, and an unfinished line doesn't hold the news up.
- Jackets go by order of arrival: red, green, blue, yellow, purple, orange. They stay the same for a whole contest.
- The eight storms are dealt among the jackets in play, so everyone misses at least one. Towns and the wind have no color.
- A presenter's own color stays hidden on the results map too. The results do give each town's weather and true odds, which count every storm.
- A storm that ends up over a town, under another that I can see, or off the edge is listed below my results map.
- The seed fixes the maps, but not how the storms move, which is drawn once the forecasts have locked. Players are never told the seed.
- After each round, whoever spoke first goes to the end of the order.
- Deadlines are checked once a second, and a move that arrives before that check still counts.
- A presenter who runs out of time, or has left, announces nothing and earns nothing for that. They can still give a final forecast if they're there. Without a revision, the announcement stands as the final.
- The warning for a second miss, and the goodbye for a third, come after all of that step's other news. A third miss costs the seat even if it ends the contest. Those who lose their seats together leave in speaking order, and don't hear of each other. Their seats and names are free at once, even if they aren't reading.
- The others are told when someone locks in, but not whether they revised.
- Nothing stops one person from taking two seats. Each seat counts as a presenter of its own, in rule 8 too.
- Nobody can join a studio during its contest, and that includes a player who lost their connection. The contest goes on while any person is left, and those who left keep their place in the standings. When the last person leaves, the studio is gone at once, with its computers and any contest.
- The announcement is scored by the same rule as the final forecast, at a third of its weight.
- "Better on average" means points, and not the chance of coming first.
- The true odds are what someone who saw every storm would forecast, to the nearest percent. Both verdicts go by them and not by the weather, and neither earns points.
- A final chance is overconfident if it gives rain, or a dry day, at least 75%, and that's at least 20 percentage points more than the true odds do. A round shows each presenter's worst, and a contest shows who had the most.
- A presenter's own odds are what the storms on their own map give, worked out and rounded as the true odds are. At each town, they learned the percentage points by which their final chance is nearer to the true odds than their own odds are, or 0 if it's no nearer. A round's learning is the sum over the towns, and a contest's is the sum over its rounds.
- Someone who announced nothing but gave a final forecast is judged on learning like anyone else. They learned 0 in a round in which they have no final forecast, or in which no other presenter announced a forecast.
- Whoever learned the most is named for each round and for the contest, as in `Learned the most: ann, who beat their own map by 26 percentage points.` If nobody learned more than 0, it's `Learned the most: nobody.`
- Ties share a rank or a verdict.
- When a contest ends, its people and computers stay in the studio, and anyone can start another.
- Anyone with a seat can invite a computer, or dismiss any of their studio's, while it has no contest on. The studio is told that it walks in or has left, as for a person. An invitation to a full studio is refused.
- A computer's name is its style, a hyphen, and the lowest number from 1 that no computer in that studio has, whatever its style.
- A computer is a presenter like any other for the three to six seats, jackets, the order, the number of rounds, points, ranks and both verdicts, and its announcement counts as a colleague's.
- A computer's halves are rounded down. The highest chance that `careful` moves toward is the highest of the whole round, counting its own announcement and the later ones.
- A computer announces as soon as its turn comes, and the computers lock in, in speaking order, as soon as the revisions open. People get the same messages as if a person had made each move, and still get the whole time for each step.
- A computer needs no `next`, and nobody is told that it's ready. The results stay up until the people are ready, or the time runs out.
- If someone joins a full studio that has no contest on, the computer that arrived last leaves, and then they walk in, last in the order. A studio of six people is full, and a join that's refused sends no computer away.
- `why` goes by the asker's own map. By rules 2 and 8, it neither lists nor counts a storm in their color, even while the results are up. So its last line is their own odds, and not the true odds.
- `why` takes one town's name or first letter, or none for all four in their usual order with a blank line between them. Any presenter may ask at any point in a contest. Anything else after `why` is refused, and so is `why` with no seat. With no contest on, it's refused for all but those who played the studio's last contest to the end and haven't left since, whatever a newcomer's name is.
- `why` gives each storm that can wet the town as the map draws it, its distance north or south and then east or west, leaving out a 0, and its chance of lasting and wetting the town, to the nearest percent. The likeliest comes first, and equal chances go by row from the top and then from the left. With none, it says only `The map shows no storm that can wet Corfe.`
- The last line of `why` is worked out from the unrounded chances. One that's exactly halfway between two percentages may be rounded either way, but always as that presenter's own odds are.
- While the results are up, `why` gives the answer from before the storms moved.
- A visitor with no seat, or anyone partway through a line, is dropped after ten quiet minutes. When the server is full, a visitor who has typed nothing yet can be dropped within seconds to make room. A player is also dropped if they stop reading for a minute while the server is waiting to send, or if 64 KB of news is waiting for them.
