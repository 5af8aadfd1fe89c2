# Matchmaking After Midnight

This console shows a small studio how its matchmaking will behave with few players. Simulated people
queue alone or with friends, and fewer come each night. You can ask why anyone is still waiting, then
merge modes, close servers or change how fast the limits widen, and see who gained and who paid. The
audience is invented, and isn't data from a real game.

It's a web page with no server, written in Stet, and it needs Node 22.15 or later to build. Stet's pages
are experimental, and this one has been tried only in Chromium. To start it, run this in the project's
folder and open http://127.0.0.1:8080.

    stet run --watch

## An example

1. **Start from a known moment.** The page opens with its clock running, so press "New simulation" and
   then "Start over". It's now paused at Day 1, 23:00, and "Waiting now" reads 74.
2. **Ask why.** Under "Why are they still waiting?", click "VelvetOtter9 +1". These two friends have
   waited 4:30, and the answer is "Too few are close in skill". Their best chance needs 8 players. There
   are 24 who could play Payload and 12 of those can reach US West, but only 3 are close in skill. If
   nobody else joins, "They give up in 0:15."
3. **Make a change.** The answer suggests "Merge Payload into Arena", with a "match in 0:05". It warns
   "Parties of 4 or more won't fit." and "Strands 4 waiting players." Click the suggestion, and the
   answer becomes "A match is ready".
4. **See it come true.** Press "5 seconds". The answer reads "Matched after 4:35" and "Arena 3v3 on the
   US West server, at 23:00."
5. **Read what it did to everyone.** Press "1 hour". Each "vs" is what the same people would have had
   without your change. "Average wait" reads 1:01 and "▼ vs 1:15", but "Gave up" reads 16% and
   "▲ vs 11%". Open the Modes table, under the chart, to see who paid. Payload's "Gave up" is
   "11% ▲ vs 9%" for the evening so far, while Arena's is "3% vs 3%".

You can also ask by clicking a star. Each is a waiting player, with skill across and time waited upward,
and skills beyond the edges are drawn at "≤500" and "≥2500". Press `?` for the keys.

## The rules

### Matching

A *party* is a player alone or a group of friends. The matcher runs every five seconds, and each run is a
*round*. Each party has a skill limit and a ping limit, which widen as it waits.

- Friends stay on one team, both teams have exactly their mode's size, and nobody is in two matches or
  waits while they play. Every match is within each member's limits at the moment it forms.
- A skill limit covers everyone in the match, including a player's own friends. So friends who are far
  apart wait until their limit covers the gap, and may never be matched.
- A party queues for the modes that all its members asked for. A merged mode is played at its host's team
  size, so a merge can strand a large party.
- The longest wait is served first. The matcher tries the largest teams first, and of modes of one size,
  the one listed first. On the nearest server that has a match, it takes the partners who are closest in
  skill. They're split as evenly as they can be, and play on whichever server they can all reach with the
  lowest total ping.
- Each arrival is a new person, who plays one match of ten minutes or gives up. A party gets a last try in
  the round where its patience runs out. Nobody comes back by themselves, and bad nights don't make the
  audience shrink any faster.
- A change applies at once to those who are waiting. Matches that have begun go on, even on a server
  that's been closed.

### Asking why

Asking stops the clock, and never changes what happens to anyone. Escape closes the answer, unless a
table's popup is open or the focus is in a text field or a list.

- A party that could be in a fair match now reads "A match is ready" if the next round matches it. It
  reads "Others get the next match" if some of the players who suit it go to a match without it.
- Any other party is told what it's short of now, even if the next round will match it. A limit "gets
  there" if it widens enough by the party's last round, and the page says when it would come too late.
- A party's "best chance" is the mode, and the server in reach, that lack the fewest players by the
  "…close in skill" count. So one that has enough players, whose parties don't add up, comes first. A tie
  goes to the one that gets past the most shortages, then to the one with most players to spare, close in
  skill and then on the server, and last to the smaller mode, the one listed first and the nearer server.
  The headline, the explanation, the counts, the lists and the bright stars all describe that chance.
- The answer tries opening each closed server, giving each merged mode its own queue, doubling each limit
  to at least the sample game's numbers, and every merge. It suggests all that would bring the match
  sooner, soonest first. A tie goes in that order, and of servers, to the one where the party's worst
  ping is lowest.
- Only the quickest merge is suggested. Moving a merged mode to another queue counts as one, if that's
  quicker than giving the mode its own.
- "Parties of 3 or more won't fit." gives the host's team size plus one. Settings says it under each mode
  that's merged into smaller teams than its own. A suggested merge says it if any mode that it moves has
  larger teams than the new host, including a mode that only moves along.
- A suggestion says "Strands 4 waiting players." if that many fit one of their queues now and would fit
  none afterwards, as can also happen when a mode gets its own queue back. A screen reader reads each
  warning with its control. No warning blocks anything, or alters the suggestions or their order.

### Reading the figures

The *launch settings* are the limits and servers that a game starts with, and they aren't among "Your
changes". The *real run* is the one that you watch and change. From your first change, the same people
also go on queuing under the launch settings, in the *launch run*. The figures, the chart and the Hours,
Days, Regions and Modes tables show both.

- The clock is the studio's, in US East. The game launches at 18:00, and the page opens at 23:00.
- "Gave up" is out of the players whose wait has ended. The wait, the ping and the skill spread, which is
  a match's best player less its worst, are averaged over those who were matched. "The past hour" is this
  minute and the 59 before it.
- Modes covers the same hours as Regions. It counts each player once, under the mode that their party
  chose first, whatever they played. Days lists today only from 01:00.

### Sending people in

"Test party" sends in up to six players of your own, who have the game's most patience. The sky reaches up
to that wait. The form begins with the most popular mode, and a click outside closes it. Skills are
separated by commas or spaces, so "1500,1620", "900,950" and "1, 500" are each two friends. A comma directly
between a number of one digit and a number of three is refused, with "Write 1500, not 1,500."

Once a party's wait has ended, its answer has "Queue again". That's the one way back into the queue, and
it works any number of times. While their match is being played it's disabled, and the answer says how
long is left.

- Just that party comes back, with the same names, skills, pings, home, modes and patience. It starts a new
  wait under the settings now in force, behind everyone who's already waiting.
- The clock stops, the answer follows them, and "Last time" says how their previous wait ended.
- Each try is a new join in both runs, and isn't one of "Your changes". If they're still playing or waiting
  in the launch run, they join it in the round when they're free there, and each "vs" includes the try
  only from then on.

### Describing your own game

"New simulation" describes the audience and the game, in whole numbers. It opens with the values that the
running simulation started from, and "Use the sample game" puts every field back to its default. "Cancel"
and Escape drop the typing, and a click outside does nothing.

| | May be | In the sample game |
|-|-|-|
| Modes | One to six, each with a name, a team size from 1 to 6 and a popularity from 1 to 100 | Duos 2v2 at 22, Arena 3v3 at 42, Payload 4v4 at 24 and Siege 5v5 at 12 |
| Regions | A share from 0 to 100 each, not all 0, and a server that's open or closed at launch | 18, 33, 9, 26, 8 and 6, all open |
| Patience | The least and the most, from 30 to 600 seconds, which may be equal | 150 to 300 |
| Launch limits | What the sliders offer, in their steps of 10 | Skill 150, +150, up to 600, and ping 60, +60, up to 200 |

- Names are trimmed, have 1 to 16 characters as a reader counts them, and differ by more than case. Modes
  are listed in the order entered. A name in a script such as Arabic or Hebrew is drawn in one piece, with
  the words around it in their usual order. The form and the link hold it as it was typed.
- Popularities and shares are relative. Each party picks by popularity among the modes whose teams it
  fits, so a mode with small teams can get far fewer players than its popularity.
- "About 35% of players", under a mode, is the exact average of those who choose it first. It's rounded to
  the nearest percent, with a half going up, so the modes needn't add up to 100. It follows the typing,
  and is hidden while a team size, a popularity or "Parties with friends" is wrong.
- Simulated friends come in twos, threes, fours and fives, as 60 to 24 to 10 to 6. Sizes that fit no team
  are left out, and the players a day stay as entered. With only 1v1, everyone comes alone.
- Each simulation first *runs up* from 18:00 to 23:00, and a heavy game shows its progress in place of the
  panels. The page keeps answering, but nothing can be changed or sent in, and Play and Pause only say
  what happens next.
- "Test party", "New simulation" and the help close whenever another simulation starts, as by Back or a
  pasted link.
- "Start over" puts all of the form's values in the page's address, and "Copy link" copies that. Nothing
  else is kept, so opening or reloading it starts afresh at Day 1, 23:00, without any changes, test parties
  or tries. The plain address opens the sample game.
- A link gives exactly the game that was entered, or is refused whole, with "That link couldn't be read, so
  this is the sample game." Its values follow a "#", so they aren't sent to the site's host. They can't be
  edited by hand.

## Known limits

- A click on a crowded star can pick its neighbor.
- The arrow keys in a mode's list make every merge that they pass.
- Dragging a slider while the clock runs makes many changes.
- The Waiting table finds "VelvetOtter9", and not "VelvetOtter9 +1". Filtered by "Why", it's empty at 1000×.
- A loss of 100% a day empties the game at launch.
- Back doesn't undo "Start over".
- In a long queue, the Waiting table fills in its reasons from the longest wait, a forecast comes later,
  and the clock runs slower than its speed if the matcher can't keep up.
- A heavy game can take minutes to start. The slowest known has 100,000 players a day, all alone and from
  US East, six 6v6 modes, 600 seconds' patience, a skill limit of 0, +10, up to 2000, and a ping limit of
  400. It took 139 seconds to reach 23:00 on one machine, and about 170 on another, where the page stalled
  for up to 0.6 seconds at a time.

## What is proved

`stet prove` shows that these hold in any game that can be entered. The files are in site/src.

| What is proved | Where |
|-|-|
| Friends who join together are in the match together, on one team. Its mode is one of the game's, both teams have exactly that mode's size, and everyone asked for that mode or one that's merged into it. | rules/fairness.stet |
| When a match forms, everyone in it is within each member's skill limit, and the server is open and within each member's ping limit. Each limit comes from that member's own wait, and the settings in force then. | rules/fairness.stet, lobby.stet |
| Nobody is in two matches, or waiting while they play. A party that joins gets just one place in the queue, and only someone who's waiting can be matched. | rules/lobby.stet |
| A proposed match starts, unaltered, just when it keeps those rules, and one that's refused changes nothing. The matcher proposes only matches that keep them. Its search always ends, and can't crash unless a number overflows. | rules/lobby.stet, matcher.stet |
| A match lasts exactly ten minutes, and no change of settings stops or alters it. | rules/lobby.stet |
| Nobody leaves the queue except for a match or when their patience has run out, and nobody stays past the round in which it runs out. Each round reports everyone who left, and only matches that have just begun, with nobody in two of them. | rules/lobby.stet, matcher.stet |
| A party's best chance is a mode that it can play, on a server that it can reach, and no other lacks fewer players by the "…close in skill" count. | rules/diagnosis.stet |
| A party has "Too many friends for a team" just when it fits none of its queues. "Strands" counts exactly the waiting players who fit one before the change, and none after it. | rules/diagnosis.stet, harm.stet |
| Suggestions are listed soonest first, and servers that are equally quick by the party's worst ping. | rules/forecast.stet |
| A change sets what it names, leaves the other settings alone, and takes nobody out of the queue. Nothing else changes the settings, and while they stay the same, a limit never shrinks during a wait or passes where it's set to stop. | rules/policy.stet, simulation/simulation.stet |
| A simulation begins with its game's launch settings and no changes, and going back gives those settings again. Nothing alters the game, and no merge sends anyone to a mode that it lacks. | rules/policy.stet, simulation/simulation.stet |
| "Queue again" is the one way back into the real run's queue, and works just when the party is neither waiting nor playing. It puts the same people at the back with a new wait, goes on following them, moves nobody else, and isn't one of "Your changes". | rules/lobby.stet, simulation/simulation.stet |
| The launch run keeps the launch settings and the real run's clock, and lets in as many new parties. Each "Queue again" hands it one party too, which is held back only while it's still waiting or playing there. | simulation/simulation.stet |
| Choosing a party to ask about changes nothing else in the simulation, and that party counts as waiting just while it's in the queue. | simulation/simulation.stet |
| The page makes no change, and sends no party in or back in, before Day 1, 23:00. | app.stet |
| The text of a link reads back as exactly the game and audience that it was written from, and is refused if it's cut short anywhere. | link.stet |

The proofs take the game as it's given, and each arrival as new people. Some assume that Stet's libraries
work as they say. They would all hold of a matcher that never found a match, or took an hour to.

## What is only tested

The matcher and the answers are held against slow, plain versions, on generated queues of up to twelve
parties, or eight for forecasts and warnings. Those are in the sample game and in generated ones, with
every size of party and team, every region, and friends whose pings and modes differ.

- **The search** finds a match whenever one exists, and chooses as "Matching" says. It's also tried on
  parties that have all come back. That it leaves no match unplayed is tried on simulated audiences too,
  and its choice of skills on queues of up to eighty.
- **The reason for a wait** is the right one, and so are its counts and the way that ties are broken. "A
  match is ready" and "Others get the next match" come true, in simulated audiences too.
- **The forecast** comes true and each suggestion keeps its promise, if nobody else joins. None that helps
  is left out, apart from the other merges. Every merge and split warns of the right size, and says
  "Strands" just when players then read "Too many friends for a team" who didn't before.

These are tested in other ways.

- **That a "vs" is a fair comparison** isn't proved. In generated games, the launch run is held against one
  with no changes, and both runs get as many newcomers and count each "Queue again" once in the end.
- **The totals** are held against a list of what happened to each player.
- **The forms** are tried on both sides of each limit, and with generated ways to type skills. The modes'
  percentages are held against a plain sum, and against a day of 100,000 simulated players.
- **Links** are tried with typos, which a 32-bit checksum catches, and with values that the form would
  refuse. Nine simulations are held to checksums of their matches, so that old links go on giving them.
- **The page** has only chosen examples, including the one above, for its clock, its address, its forms'
  closing, "Last time" and all that it draws. So has the rest of the simulated audience. Its suggestions are
  also held against the rules' list in generated games, and test/right_to_left.py measures how Chromium
  draws the modes' names. No real screen reader has been tried.
- **Speed** is tested only against time limits, on long queues and by test/heavy_games.py.

Some things are checked as the page runs, and would panic: that a party is waiting when it's explained, that
a change names only the game's modes, that a game keeps the form's rules, and the indexes, ranges and sums
that aren't proved. `stet review --guards` lists them.

## The code

    stet test           # runs the tests, and with --scripts those in test/ too
    stet prove          # proves the claims
    stet release        # writes the site to site/dist

| In site/src | What it holds |
|-|-|
| rules/ | A game's design, the lobby, the matcher and the reasons for a wait, with no page in them |
| rules/proofs/ | The lemmas that the matcher's proof uses |
| simulation/ | The audience, the totals, and the two runs side by side |
| draft.stet | The rules of the "New simulation" form |
| link.stet | The link. Those that were sent have to go on working, so saved/ records its type |
| session.stet | The page's state and its clock |
| views/ | The panels, each with its styles and its tests, which share steps.tests and readings.tests |

The page uses Stet's look, data tables, tabs, dialogs, toasts, tooltips, shortcuts and icons. It leaves out
these parts:

- extra/panes, since the panels rearrange themselves for the screen and the page scrolls.
- extra/zoomable, since the sky and the map are meant to be seen whole, and stars have to be clicked.
- Menus and the combobox, since no list has more than six choices.
- The range slider for patience, since a studio types its exact numbers, and is told if they cross.
- A data table for a match's roster, which groups friends under their team and has nothing to sort, or for
  the form's rows of fields.
