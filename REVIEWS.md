# Reviews

## 2027-01-07, at 4a08ecc
**No bug found.**

### What I tried, on the built server
- 1,000 contests at once, with people and computers. The people gave odd forecasts, repeated moves, ran out of time and dropped out. A checker of my own agreed, in exact fractions, with the 4,485 rounds' totals, ranks and verdicts, and with 76,000 answers to `why`. No map showed its reader's color.
- 60,000 rounds in a row. It rained 127,725 times, where the true odds add up to 127,664, and the server stayed at 3 MB.
- Odd names, towns and numbers, bytes that aren't UTF-8, CRLF, lines on each side of 256 bytes, split lines, a whole contest piped in at once, and the extremes of both flags.
- Asking `why` all through a turn, a server paused past its deadlines, a shutdown and a restart during a contest, and twelve kinds of quiet or slow client for over twelve minutes.

### For the owner to decide
README.md or NOTES.md allows each of these, but a player could be hurt by it. I saw each one, and the worst is first.
1. **A stranger can throw a player out of a studio between contests.** ann joins, and reads steadily at 10 Mbit/s. mal joins, and sends `invite` and `dismiss careful-1` 10,000 times. Within a second ann gets `You fell too far behind. Goodbye.`, and anyone can join under her name. It's the same at 100 Mbit/s, though a reader at full loopback speed keeps up. Should one player's commands be able to push another over the limit of 64 KB?
2. **One idle person can shut everyone out of `main`.** mal joins, invites five computers, starts, and types nothing more. `join ann` is refused until 17 steps have timed out, which is 51 minutes at the usual limit. Other studios still work. Should a contest in which nobody moves end sooner?
3. **One person can fill the server.** A quiet player with a seat is never dropped. On a server with 80 places, one client took a seat in each of 80 studios, and newcomers were turned away. Should quiet seats expire, or be limited for each address?
4. **A lost connection costs a player the rest of the contest.** ann's connection closes in round 1, and her `join ann` a moment later gets `Sorry: That studio is on air.` Should she be able to come back?
5. **"Learned the most" can go to someone who heard nobody.** With `--seed 7`, ann, bob and cy start. ann announces `81 0 53 84`, and leaves before anyone else speaks. bob and cy announce, and both revise to those numbers. ann alone is named, by 65 percentage points. README.md accepts lucky guesses, but should a colleague's announcement count if she had left before it?
6. **The same chances in `why` can give different totals.** Storms of 17%, 17% and 10% come to exactly 37.5%. That was printed as 38% on one map (`--seed 17303`, three seats, red's `why dover`), and as 37% on an unseeded one. It was the only half that was rounded down in 439,000 answers. Should a half always round up?

With `--seed`, a seat in another studio does show a player their hidden storms. The owner has already accepted that.

### What's called proved
I made these three slips in a scratch copy, and all 137 claims were still proved, though the tests failed. The program has none of them. README.md now says that these jobs are only tested.
- The message that someone has left passes on the text of their `look`, with the storms that the others can't see.
- The same message shows everyone's revision, by a new function of `Round`.
- `why` lists Ashby's storms, whichever town is asked for.

## 2027-01-07, a second review, at e9c3e8b
**No bug found.** I looked where the review above didn't.

### What I tried, on the built server
- **The results maps,** over 570,000 rounds with three to six people. A checker of my own compared the players' maps with each other, with where each storm could land, and with the table's `RAIN` and `dry`. They agreed, no map showed its reader's color, and no studio got the same map twice. It rained as often as it should at low, middling and high odds.
- **The largest house that fitted.** 14,936 studios were on air at once, in under 500 MB, and then everyone left together. An interrupt with 14,900 people in contests said goodbye to each of them within a second.
- **One studio against another.** 5,000 turns ran out together, and in other runs up to 100 clients flooded the server with blank lines, or ten with an endless line, `look` or `rules`. A bystander's reply took 2 ms at most, and no deadline was over a second late.
- **40,000 connections cut at a random byte** by a reset, a close or a half-close, 16 at a time in four studios. None left a seat or a computer behind.
- **What real clients send:** telnet's opening bytes, a byte order mark, backspaces, a bare CR, a last line with no ending, commands that look like HTTP, and a browser's POST with a `join` after a URL of up to 1 MB, which got no seat. I also tried IPv6, and a port that's in use.
- **Ways to play.** Exaggerating by 10 percentage points earned less on average with every number of seats, and `sunny` is by far the easiest to beat.

### For the owner to decide
The ticket, README.md or NOTES.md allows each of these. I saw each one, and the worst is first.
1. **Ignoring everyone usually wins "Learned the most" against the computers.** ann plays `sunny`, `stubborn` and `careful`. She reads no announcement, and revises each of her `why` odds two fifths of the way up to 100. She alone was named in 1,399 of 2,000 contests, though she earned fewer points than by keeping her own odds. README.md accepts a lucky guess, but this is no luck, since hidden storms only ever raise the odds and an overshoot counts as 0. Should a town where the final chance got worse count against her?
2. **A quiet stranger can hold up people who are playing, and can't be removed.** ann joins and invites five computers. mal joins, types `start`, and types nothing more. ann moves at once every time, but has to wait out 17 time limits, which is 51 minutes at the usual one. She can't dismiss mal afterwards either. This is the earlier review's second point with someone caught inside. Is it what's meant by "Nobody can hold up a contest by going quiet", or should the waiting stop after a missed step or two?
3. **The last round's sums can't be checked.** Its results come with the final standings, so `why` straight after them gets `Sorry: There's no contest on.`, and `look` gives only the roll call. The ticket's case 7 asks for that refusal, but its aim was to show players where their sums went wrong. Should both work until the next contest starts?
4. **A dishonest chance can help in coming first.** Six people announce their own odds, and five revise to the highest announcement. The sixth goes 10 percentage points further, up from 50 or more and down from less. Over 15,572 contests that earned 0.8% fewer points, but won 18.6% of them, where the others won 16.3% each, with ties shared. It didn't help with three to five people. Only NOTES.md says that honesty is about points and not winning. Should players be told?
5. **A player can be called `nobody`.** After `join nobody`, I got `Overconfident: nobody said 100% for Corfe, where the true odds were 40%.` and `Most overconfident: nobody, 7 times.` Should that name be refused?
6. **A client that opens with telnet's option bytes loses its first command.** With bytes such as `FF FB 1F` before it, `join ann` gets `Sorry: That isn't a command.`, and the player can't see why. Should those bytes be skipped, or README.md say to use such a client's raw mode?
