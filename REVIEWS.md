# Reviews

## 2027-01-09, after "Queue again" (054702d)

One small bug. No unfair match, wrong forecast or panic was seen.

Tried on the built page in Chromium, after reading the code:

- 250 match cards, through random merges, closed servers and limits. Each had full teams, nobody twice,
  and every gap and ping within its limit.
- 25 random queues with a party that had queued again. Each forecast, and each remedy that was pressed,
  came true to the round.
- "Queue again" twice over, by a double click, during a match, on a phone's width, and while the same
  people were still playing under the launch settings.
- Chains of merges, odd numbers and mode names, links that were cut or pasted, Back, table filters that
  outlive their game, sorting after twelve days, and a dozen games of 100,000 players a day.

### Bug: a test party can be sent in while a game runs up

1. In "New simulation", enter 100,000 players a day, one 6v6 mode, 600 for both patiences, and every
   server closed. Copy its link, and the link of the same game with seed 2.
2. Open the first link, and paste the second over it. Once it's 23:00, press "Test party".
3. With the form open, press the browser's Back. While the page says "Running launch night, up to
   23:00…", press "Join the queue". Pasting the link, in place of Back, does the same.

**Right:** nobody joins. README.md says that "Nothing can be changed or sent in until then", and that
a link starts afresh at 23:00 without any test parties. Days should show 27,642 players.

**Seen:** the form stayed open and sent the party in, hours early. At 23:00 the answer read "Gave up
after 10:00" and "They left at 21:57, with no match.", and Days showed 27,644. The time depends on how
soon the button is pressed.

### For the owner to decide

The first two are gaps that README.md names.

1. **A "vs" can leave out tries, and the page doesn't say so.** Take 0 players a day, one 1v1 mode and 30
   seconds' patience. Send two players, close every server, and press "Queue again" each time that the
   second gives up, five times in all. At 23:03 Regions shows 7 players and "100% ▲ vs 0%", which it
   says is what "the same players would have had". But that 0% covers only 2 of the 7 joins. An hour
   later, with nobody else sent in, it reads "vs 71%". The ticket says that each "vs" includes every
   try. Should the page say that some are still to come?
2. **After a match, "Queue again" is disabled for ten minutes,** where the ticket says "at once". It keeps
   people out of two matches, and the answer says how long is left.
3. **There's a slower game than README.md's "slowest case known".** Take 100,000 a day, all from US East
   and all alone, six equally popular 6v6 modes, 600 seconds' patience, skill 0, +10, up to 2000, and ping
   400. It took 93 seconds to reach 23:00, and 20 for a forecast. A game like README.md's took 17 to reach
   23:00 on the same machine. The page kept answering.
4. **A loss of 100% a day empties the game at launch,** and not over a day. With 60,000 a day, one player
   had joined by 23:00, against 11,162 with a loss of 99%.
5. **At 1000×, a Waiting table that's filtered by "Why" reads "No results",** whoever is waiting. Its rows
   come back on Pause.
6. **In a crowd, a click on a star can pick its neighbor.** In the sample game at 23:00, 1,500 pixels wide,
   8 of the 74 stars had another party's button over their centers. The Waiting table reaches everyone.

### What README.md calls proved

It could be read as saying that the run under the launch settings is proved to get the same people. The
claims cover only how many. In a scratch copy, all 153 still held with three slips at once: that run's
newcomers had five seconds' patience, so did its tries, and its history was replaced by the real run's
on a change after "Back to launch settings". The committed code does none of these. README.md now says
which part is proved.
