# Notes

## Rules that must always hold
1. I never earn more on average by giving a final chance other than the one I believe, so the verdicts earn no points.
2. My map never shows anything in my jacket's color, and shows everything else.
3. Forecasts are whole percentages, and they all lock before the weather moves. A locked forecast never changes.
4. We announce one at a time, and I hear the earlier forecasts before I give mine.
5. I get one revision, and nobody sees it until the weather has moved.
6. Nobody can hold up a contest by going quiet or leaving.
7. With the same final forecast, what I announced never changes how much I'm said to have learned.
8. Before the weather moves, I find out about my hidden storms only from what colleagues announce.

## Other rules
- A name, of a player or a studio, is 1 to 12 ASCII letters or digits. Names and commands are read in lower case, and a chance may end in `%`.
- A command that's refused gets a line that begins `Sorry:`, and changes nothing. So does a line of over 256 bytes.
- A reply never overtakes earlier news, and an unfinished line doesn't hold the news up.
- Jackets go by order of arrival: red, green, blue, yellow, purple, orange. They stay the same for a whole contest.
- The eight storms are dealt among the jackets in play, so everyone misses at least one. Towns and the wind have no color.
- A presenter's own color stays hidden on the results map too. The results do give each town's weather and true odds, which count every storm.
- A storm that ends up over a town, under another that I can see, or off the edge is listed below my results map.
- The seed fixes the maps, but not how the storms move, which is drawn once the forecasts have locked. Players are never told the seed.
- After each round, whoever spoke first goes to the end of the order.
- Deadlines are checked once a second, and a move that arrives before that check still counts.
- A presenter who runs out of time, or has left, announces nothing and earns nothing for that. They can still give a final forecast if they're there. Without a revision, the announcement stands as the final.
- The others are told when someone locks in, but not whether they revised.
- Nothing stops one person from taking two seats. Each seat counts as a presenter of its own, in rule 8 too.
- Nobody can join a studio during its contest, and that includes a player who lost their connection. The contest goes on with whoever is left, and those who left keep their place in the standings.
- The announcement is scored by the same rule as the final forecast, at a third of its weight.
- "Better on average" means points, and not the chance of coming first.
- The true odds are what someone who saw every storm would forecast, to the nearest percent. Both verdicts go by them and not by the weather, and neither earns points.
- A final chance is overconfident if it gives rain, or a dry day, at least 75%, and that's at least 20 percentage points more than the true odds do. A round shows each presenter's worst, and a contest shows who had the most.
- A presenter's own odds are what the storms on their own map give, worked out and rounded as the true odds are. At each town, they learned the percentage points by which their final chance is nearer to the true odds than their own odds are, or 0 if it's no nearer. A round's learning is the sum over the towns, and a contest's is the sum over its rounds.
- Someone who announced nothing but gave a final forecast is judged on learning like anyone else. They learned 0 in a round in which they have no final forecast, or in which no other presenter announced a forecast.
- Whoever learned the most is named for each round and for the contest, as in `Learned the most: ann, who beat their own map by 26 percentage points.` If nobody learned more than 0, it's `Learned the most: nobody.`
- Ties share a rank or a verdict.
- When a contest ends, its players stay in the studio and can start another.
- A visitor with no seat, or anyone partway through a line, is dropped after ten quiet minutes. When the server is full, a visitor who has typed nothing yet can be dropped within seconds to make room. A player is also dropped if they stop reading for a minute while the server is waiting to send, or if 64 KB of news is waiting for them.
