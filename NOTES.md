# Notes

## Open questions
- **Is the announced forecast scored too?** The spec only speaks of the final chance. If the announcement were free, lying to colleagues would cost nothing, so it's scored by the same honest rule, at a third of the final's weight.
- **Does "better on average" mean points, or the chance of coming first?** It's taken to mean points. Someone who trails in the last round can still gamble for first place, at a cost in expected points, as in any ranked contest.
- **May a presenter see their own color once the round is over?** "Never" is taken at its word, so the map of the moved storms leaves it out too. The results do give each town's weather and true odds, which count every storm.

## Rules that must always hold
1. I never earn more on average by giving a final chance other than the one I believe.
2. My map never shows anything in my jacket's color, and shows everything else.
3. Forecasts are whole percentages, and they all lock before the weather moves. A locked forecast never changes.
4. We announce one at a time, and I hear the earlier forecasts before I give mine.
5. I get one revision, and nobody sees it until the weather has moved.
6. Nobody can hold up a contest by going quiet or leaving.
