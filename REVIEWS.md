# Reviews

## 2027-01-09, after "Queue again" (054702d)

One small bug. No unfair match, wrong forecast or panic was seen.

Tried on the built page in Chromium, after reading the code:

- 250 match cards, through random merges, closed servers and limits. Each had full teams, nobody twice,
  and every gap and ping within its limit.
- 25 random queues with a party that had queued again. Each forecast, and each remedy that was pressed,
  came true to the round.
- "Queue again" twice over, by a double click, during a match, on a phone's width, and while the same
  people were still playing under the launch settings.
- Chains of merges, odd numbers and mode names, links that were cut or pasted, Back, table filters that
  outlive their game, sorting after twelve days, and a dozen games of 100,000 players a day.

### Bug: a test party can be sent in while a game runs up

1. In "New simulation", enter 100,000 players a day, one 6v6 mode, 600 for both patiences, and every
   server closed. Copy its link, and the link of the same game with seed 2.
2. Open the first link, and paste the second over it. Once it's 23:00, press "Test party".
3. With the form open, press the browser's Back. While the page says "Running launch night, up to
   23:00…", press "Join the queue". Pasting the link, in place of Back, does the same.

**Right:** nobody joins. README.md says that "Nothing can be changed or sent in until then", and that
a link starts afresh at 23:00 without any test parties. Days should show 27,642 players.

**Seen:** the form stayed open and sent the party in, hours early. At 23:00 the answer read "Gave up
after 10:00" and "They left at 21:57, with no match.", and Days showed 27,644. The time depends on how
soon the button is pressed.

### For the owner to decide

The first two are gaps that README.md names.

1. **A "vs" can leave out tries, and the page doesn't say so.** Take 0 players a day, one 1v1 mode and 30
   seconds' patience. Send two players, close every server, and press "Queue again" each time that the
   second gives up, five times in all. At 23:03 Regions shows 7 players and "100% ▲ vs 0%", which it
   says is what "the same players would have had". But that 0% covers only 2 of the 7 joins. An hour
   later, with nobody else sent in, it reads "vs 71%". The ticket says that each "vs" includes every
   try. Should the page say that some are still to come?
2. **After a match, "Queue again" is disabled for ten minutes,** where the ticket says "at once". It keeps
   people out of two matches, and the answer says how long is left.
3. **There's a slower game than README.md's "slowest case known".** Take 100,000 a day, all from US East
   and all alone, six equally popular 6v6 modes, 600 seconds' patience, skill 0, +10, up to 2000, and ping
   400. It took 93 seconds to reach 23:00, and 20 for a forecast. A game like README.md's took 17 to reach
   23:00 on the same machine. The page kept answering.
4. **A loss of 100% a day empties the game at launch,** and not over a day. With 60,000 a day, one player
   had joined by 23:00, against 11,162 with a loss of 99%.
5. **At 1000×, a Waiting table that's filtered by "Why" reads "No results",** whoever is waiting. Its rows
   come back on Pause.
6. **In a crowd, a click on a star can pick its neighbor.** In the sample game at 23:00, 1,500 pixels wide,
   8 of the 74 stars had another party's button over their centers. The Waiting table reaches everyone.

### What README.md calls proved

It could be read as saying that the run under the launch settings is proved to get the same people. The
claims cover only how many. In a scratch copy, all 153 still held with three slips at once: that run's
newcomers had five seconds' patience, so did its tries, and its history was replaced by the real run's
on a change after "Back to launch settings". The committed code does none of these. README.md now says
which part is proved.

## 2027-01-09, a second look (413e667)

Two bugs, of which the second is only in how a name is drawn. No panic or wrong forecast was seen. The
bug and the questions above weren't tried again, and the code hasn't changed since.

Tried on the built page in Chromium, after reading the code, where the last review didn't look:

- The audience against what was entered, with modes of different sizes.
- Every "vs" in the four tables, after two days of changes, against a fresh run of the same link. All
  were equal.
- Forecasts in ten queues of 95 parties, which are long enough to go to the worker. Each came true to the
  round. Dragging a slider during a slow forecast didn't make the last one any slower.
- The form under real typing, with modes added and removed, and then read back from its link. Numbers
  such as "60,000" and "1e3", a German browser, odd addresses, and names in other scripts.
- The keyboard, 1,771 random clicks and keys, ten screen sizes from 320 pixels wide, and 100 days.

### Bug 1: a mode with small teams gets far fewer players than its popularity says

1. In "New simulation", enter 20,000 players a day, none lost, and two modes: Duel with a team size of 1
   and a popularity of 3, and Squad with 5 and 1. Leave the rest, including 30% of parties with friends.
2. Start over, press "Next midnight" twice, and open Modes.

**Right:** about three quarters choose Duel, or else the page says why they won't. The form, README.md and
the ticket for a studio's own game all say that popularities are relative, "so 1 and 3 mean a quarter and
three quarters". None gives an exception.

**Seen:** Duel has 6,730 players and Squad 12,392, so the mode that was entered at 75% gets 35%, with no
warning. A studio that enters its real figures is shown the waits of a different game.

| Duel and Squad | With friends | Duel's share as entered | In Modes |
|-|-|-|-|
| 3 and 1 | 30% | 75% | 35% |
| 1 and 3 | 30% | 25% | 12% |
| 3 and 1 | 100% | 75% | 0 players |
| 1 and 3 | 0% | 25% | 25% |

The first and third can't be met, since too few players come alone, but the second could be. The sample
game is off too: its 22, 42, 24 and 12 come out as 16%, 38%, 27% and 20%. Tickets have asked that its
matches stay the same, so the owner may have to choose between that and the sentence.

### Bug 2: a mode's name in Arabic or Hebrew splits its team size

Name a 3v3 mode "معركة" or a 5v5 mode "קרב", start over, and look at Settings or the Matches table.

**Right:** the name, with "3v3" beside it in one piece, as for any other name that the form takes.

**Seen:** from left to right, "3", then the name, then "v3".

### For the owner to decide

1. **Only three remedies are shown, and the best can be left out.** Neither the page nor README.md says that
   there are more. Take 0 players a day, one 1v1 mode, every server closed, and a ping limit that starts
   and stops at 400. Send two solo players from Australia. They're offered US West, US East and Brazil,
   each "match in 0:05", and the first plays them at 165 ms. Reopening Australia is as quick, at 25 ms,
   and isn't offered.
2. **The arrow keys make every merge that they pass.** Merge Duos into Arena, focus Arena's list, and press
   Down twice, to "Merged into Siege". Duos is left in Payload, where choosing Siege directly takes it to
   Siege. Going back up to "Its own queue" leaves it in Payload too.
3. **A studio's game is easily lost.** A click outside "New simulation" drops all that was typed, without
   asking. And "Start over" replaces the address, so Back doesn't return to the game before it.
4. **One drag of a slider while the clock runs is many changes.** At 60×, a drag of about two seconds put 25
   lines in "Your changes".
5. **The Waiting table doesn't find a party by the name that the page gives it.** In the sample game at
   23:00, searching for "VelvetOtter9 +1" gives "No results". "VelvetOtter9" finds them.
