# Reviews

## 2027-01-07, at 4a08ecc
**No bug found.**

### What I tried, on the built server
- 1,000 contests at once, with people and computers. The people gave odd forecasts, repeated moves, ran out of time and dropped out. A checker of my own agreed, in exact fractions, with the 4,485 rounds' totals, ranks and verdicts, and with 76,000 answers to `why`. No map showed its reader's color.
- 60,000 rounds in a row. It rained 127,725 times, where the true odds add up to 127,664, and the server stayed at 3 MB.
- Odd names, towns and numbers, bytes that aren't UTF-8, CRLF, lines on each side of 256 bytes, split lines, a whole contest piped in at once, and the extremes of both flags.
- Asking `why` all through a turn, a server paused past its deadlines, a shutdown and a restart during a contest, and twelve kinds of quiet or slow client for over twelve minutes.

### For the owner to decide
README.md or NOTES.md allows each of these, but a player could be hurt by it. I saw each one, and the worst is first.
1. **A stranger can throw a player out of a studio between contests.** ann joins, and reads steadily at 10 Mbit/s. mal joins, and sends `invite` and `dismiss careful-1` 10,000 times. Within a second ann gets `You fell too far behind. Goodbye.`, and anyone can join under her name. It's the same at 100 Mbit/s, though a reader at full loopback speed keeps up. Should one player's commands be able to push another over the limit of 64 KB?
2. **One idle person can shut everyone out of `main`.** mal joins, invites five computers, starts, and types nothing more. `join ann` is refused until 17 steps have timed out, which is 51 minutes at the usual limit. Other studios still work. Should a contest in which nobody moves end sooner?
3. **One person can fill the server.** A quiet player with a seat is never dropped. On a server with 80 places, one client took a seat in each of 80 studios, and newcomers were turned away. Should quiet seats expire, or be limited for each address?
4. **A lost connection costs a player the rest of the contest.** ann's connection closes in round 1, and her `join ann` a moment later gets `Sorry: That studio is on air.` Should she be able to come back?
5. **"Learned the most" can go to someone who heard nobody.** With `--seed 7`, ann, bob and cy start. ann announces `81 0 53 84`, and leaves before anyone else speaks. bob and cy announce, and both revise to those numbers. ann alone is named, by 65 percentage points. README.md accepts lucky guesses, but should a colleague's announcement count if she had left before it?
6. **The same chances in `why` can give different totals.** Storms of 17%, 17% and 10% come to exactly 37.5%. That was printed as 38% on one map (`--seed 17303`, three seats, red's `why dover`), and as 37% on an unseeded one. It was the only half that was rounded down in 439,000 answers. Should a half always round up?

With `--seed`, a seat in another studio does show a player their hidden storms. The owner has already accepted that.

### What's called proved
I made these three slips in a scratch copy, and all 137 claims were still proved, though the tests failed. The program has none of them. README.md now says that these jobs are only tested.
- The message that someone has left passes on the text of their `look`, with the storms that the others can't see.
- The same message shows everyone's revision, by a new function of `Round`.
- `why` lists Ashby's storms, whichever town is asked for.
