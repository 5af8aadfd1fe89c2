# Matchmaking After Midnight

A console that shows a small studio how its matchmaking will behave with few players. Simulated
people queue alone or with friends, fewer each night. You merge modes, close servers and change how
fast the limits widen, and can ask why anyone is still waiting.

It's a web page with no server, written in Stet. Stet's pages are experimental, and this one has
been tried only in Chromium. It needs Node 22.15 or later to build.

    stet run --watch    # serves it at http://127.0.0.1:8080
    stet test           # runs the tests
    stet prove          # proves the claims
    stet release        # writes the site to site/dist

## Using it

- **Watch.** Each star is a waiting player, with skill across and time waited upward. Skills beyond
  the edges are drawn at the marks "≤500" and "≥2500". Speed the clock up, or skip to the next
  midnight, and the audience thins.
- **Ask why.** Click a star or a name. The clock stops, and the page says what they're short of, what
  happens if nobody else joins, which changes would get them a match sooner, and whom those would hurt.
- **Change the settings.** From your first change, the same people also go on queuing under the
  launch settings. The figures, the chart and the Hours, Days, Regions and Modes tables show both.
- **Try a case.** "Test party" sends in players of your own. Press `?` for the keys.
- **Try them again.** Once a party's wait has ended, "Queue again" sends the same people back in.
- **Try your own game.** "New simulation" describes its audience, modes, regions and launch settings,
  and "Copy link" lets anyone else start the same one.

A party that could be in a fair match at this moment gets one of two answers:

- **"A match is ready"** means that the next round matches them, so they're playing five seconds
  later if you change nothing.
- **"Others get the next match"** means that it doesn't. Enough players suit them, but the longest
  wait is served first, and some of those players go to a match without them.

Asking never changes what happens to anyone.

The audience is invented, and isn't data from a real game.

## The rules

These are **proved** of every match, in any game that can be entered. The claims are in
site/src/rules/fairness.stet and lobby.stet.

- Friends who join together are in the match together, on one team.
- Its mode is one of the game's, and both teams have exactly that mode's size.
- Nobody is in two matches, or waiting while they play. A party that joins gets just one place in the
  queue, and only someone who's waiting can be matched.
- At the moment it forms, everyone in the match is within each member's skill limit, and the server
  is open and within each member's ping limit. Each limit comes from that member's own wait, and the
  settings in force then.
- Everyone in it asked for its mode, or for one that's merged into it.

These are **proved** too. A *round* is one run of the matcher, every five seconds. The *real run* is the
one that you watch and change, and the *launch run* is the one behind each "vs".

| | In site/src |
|-|-|
| A proposed match starts just when it keeps those rules, with the mode, server and teams that were proposed. One that's refused changes nothing. | rules/lobby.stet |
| The matcher proposes only matches that keep them. Its search always ends, and can't crash unless a number overflows. | rules/matcher.stet |
| A match lasts exactly ten minutes, and no change of settings stops or alters it. | rules/lobby.stet |
| Nobody leaves the queue except for a match or when their patience has run out, and nobody stays past the round in which it runs out. | rules/lobby.stet, matcher.stet |
| Each round reports everyone who left the queue. It reports only matches that have just begun, with nobody in two of them. | rules/matcher.stet |
| A party's "best chance" is a mode that it can play, on a server that it can reach. No other mode and server lack fewer players by the "…close in skill" count. That the count is right, and how ties are broken, are only tested. | rules/diagnosis.stet |
| A party has "Too many friends for a team" just when it fits none of its queues. "Strands" counts exactly the waiting players who fit one before the change, and none after it. | rules/diagnosis.stet, forecast.stet |
| Suggested changes are listed soonest first, and servers that are equally quick by the party's worst ping. That each helps, and that none is missing, are only tested. | rules/forecast.stet |
| A change sets what it names, leaves the other settings alone, and takes nobody out of the queue. Nothing else changes the settings. | rules/policy.stet, simulation/simulation.stet |
| A simulation begins with its game's limits and servers, and no changes. Going back to the launch settings gives those again. Nothing alters the game, and no merge sends anyone to a mode that it lacks. | rules/policy.stet, simulation/simulation.stet |
| While the settings stay the same, a limit never shrinks during a wait, and never passes where it's set to stop. | rules/policy.stet |
| "Queue again" is the one way back into the real run's queue. It works just when the party that you asked about is neither waiting nor playing. | rules/lobby.stet, simulation/simulation.stet |
| It puts the same people at the back of that queue with a new wait, and goes on following them. It moves nobody else, and isn't one of "Your changes". What "Last time" says is only tested. | simulation/simulation.stet |
| The launch run keeps the launch settings and the real run's clock, and lets in as many new parties. | simulation/simulation.stet |
| Each "Queue again" hands the launch run one party too, which is held back only while it's still waiting or playing there. | simulation/simulation.stet |
| Choosing a party to ask about changes nothing else in the simulation, and that party counts as waiting just while it's in the queue. | simulation/simulation.stet |
| The page makes no change, and sends no party in or back in, before Day 1, 23:00, however the simulation was started. That the forms close is only tested. | app.stet |
| The text of a link reads back as exactly the game and audience that it was written from, and is refused if it's cut short anywhere. Putting it in the page's address, and reading it from there, are only tested. | link.stet |

What the proofs leave out:

- **That a "vs" is a fair comparison is only tested.** It isn't proved that the launch run gets the same
  people as the real one, that it keeps its own history through your changes, or that it counts every
  "Queue again" in the end.
- They don't cover the totals, the page's clock or what it draws. Of its controls, they say only what
  can't be done before 23:00.
- They take the game as it's given, and each party that arrives as new people. Some assume that Stet's
  libraries work as they say.
- They'd all hold of a matcher that never found a match, or took an hour to.

The following are **only tested**. Each is held against a slow, plain answer, on generated queues of up
to twelve parties, in the sample game and in generated ones. Those have every size of party and team,
every region, modes of one size, and friends whose pings and modes differ.

- The search finds a match whenever one exists, serves the longest wait first, and chooses the mode
  and the partners as described below. That it leaves no match unplayed is also tried on the longer
  queues of simulated audiences, and its choice of skills on generated queues of up to eighty. The
  search is also tried on queues of parties that have all come back, in any order.
- It splits the chosen players as evenly as it can, and picks the server with the lowest total ping.
- The reason for a wait is the right one, and so are its counts, such as "2 of 4".
- "A match is ready" and "Others get the next match" come true in the real next round. That's also
  tried on simulated audiences, through changes of settings.
- The forecast comes true and each remedy keeps its promise, if nobody else joins. When none is
  offered, no merge, split, opened server or doubled limit would help. None that helps is left out,
  apart from the other merges. These queues have up to eight parties, and the real matcher plays them
  out.
- A change warns of the right size, and says "Strands" just when players then read "Too many friends
  for a team" who didn't before. Every merge and split is tried, on queues of up to eight parties.

The totals are tested against a list of what happened to each player, and the reading of a test
party's skills against generated ways to type them. The form's numbers are tried on both sides of each
limit, and a link with typos and with values that the form would refuse. A typo is caught by a 32-bit
checksum. Four audiences' matches in the sample game are held against those from before games could be
entered, and five other games' against those that their links first gave. The launch run is held
against one with no changes, in generated games. There, through changes of settings, both runs count
each "Queue again" once, and get as many newcomers.

In generated games, the form's shares are held against a plain sum, and against a day of 100,000
simulated players. The page's list of suggested changes is held against the rules' list.
test/right_to_left.py measures where Chromium draws each text that names a mode, with seven pairs of
names. Only chosen examples test the rest of the simulated audience and of what the page draws,
including the warnings in Settings. No real screen reader has been tried.

The matcher's speed is tested only against a time limit, on long queues, and test/heavy_games.py times
the page's stalls in Chromium. The slowest case known is 100,000 players a day from one region, with
six modes, ten minutes' patience and a skill limit of 0. About 1,200 wait at once, so it takes 45
seconds to reach 23:00, and ten to work out a forecast. The page stalls for under half a second at a
time.

Some things are **checked at run time**, and would panic: that a party is really waiting when it's
explained, that a change names only the game's modes, that a game keeps the form's rules, and the
indexes, ranges and sums that aren't proved. `stet review --guards` lists them.

## A studio's own game

"New simulation" describes the audience and the game, in whole numbers. It opens with the values that
the running simulation started from, and "Use the sample game" puts every field back to its default.
"Cancel" and Escape close it and drop the typing, and a click outside it does nothing.

| | May be | In the sample game |
|-|-|-|
| Modes | One to six, each with a name, a team size from 1 to 6 and a popularity from 1 to 100 | Duos 2v2 at 22, Arena 3v3 at 42, Payload 4v4 at 24 and Siege 5v5 at 12 |
| Regions | A share from 0 to 100 each, not all 0, and a server that's open or closed at launch | 18, 33, 9, 26, 8 and 6, all open |
| Patience | The least and the most, from 30 to 600 seconds, which may be equal | 150 to 300 |
| Launch limits | What the sliders offer, in their steps of 10 | Skill 150, +150, up to 600, and ping 60, +60, up to 200 |

- Names are trimmed, have 1 to 16 characters as a reader counts them, and differ by more than case.
- A name in a script that runs from right to left, such as Arabic or Hebrew, is drawn in one piece, with
  the words and numbers around it in their usual order. The form and the link hold it as it was typed.
- Popularities and the regions' shares are relative. Each party picks by popularity, among the modes
  whose teams it fits. So a mode with small teams can get far fewer players than its popularity.
- Under each mode, the form shows the share of players who will choose it first, as "About 35% of
  players". It's the exact average, to the nearest whole percent, with a half rounded up, so the shares
  needn't add up to 100. They follow the typing, and none is shown while a team size, a popularity or
  "Parties with friends" is wrong.
- Settings, the forms and the tables list the modes in the order entered.
- Simulated friends come in twos, threes, fours and fives, as 60 to 24 to 10 to 6. Sizes that are larger
  than the largest team are left out, and the players a day stay as entered. With only 1v1, everyone
  comes alone.
- A test party has up to six members, and the game's most patience. The sky reaches up to that wait.
  Its form begins with the most popular mode.
- The "launch settings" are this game's limits and servers. They're in force from 18:00, and aren't
  among "Your changes". A suggested limit doubles each number, to at least the sample game's.
- The page keeps answering while a heavy game runs up to 23:00, and shows its progress in place of the
  panels. Nothing can be changed or sent in until then, and Play and Pause only say what happens next.
- "Test party", "New simulation" and the help close whenever another simulation starts, as by Back or
  a pasted link.
- In a long queue, the Waiting table fills in its reasons from the longest wait, and a forecast comes a
  little later. The clock runs slower than its speed if the matcher can't keep up.
- "Start over" puts all of the form's values in the page's address, and "Copy link" copies that.
  Opening or reloading it starts that simulation afresh, at Day 1, 23:00, without any changes or test
  parties. The plain address opens the sample game.
- A link gives exactly the game that was entered, or is refused whole. The page then opens the sample
  game, and says "That link couldn't be read, so this is the sample game." The values follow a "#", so
  they aren't sent to the site's host, and they can't be edited by hand.

## Queue again

The answer about a party whose wait has ended, in a match or by giving up, has a "Queue again" button.
It's the one way back into the queue, and works any number of times.

- Just that party comes back, with the same names, skills, pings, home, modes and patience. It's a new
  wait from 0:00, under the settings now in force, behind everyone who's already waiting.
- The clock stops, and the answer follows them. Its "Last time" line says how their previous wait ended.
- Each try is a new join in the figures, the chart and the tables, and under the launch settings too.
  It isn't one of "Your changes", and a link doesn't keep it.

Nobody may wait while they play, or be in two matches, and a match lasts ten minutes. Those rules come
before "at once", in both runs:

- While the party's match is being played, the button is disabled, and the answer says how long is left.
- Under the launch settings they may still be playing, or waiting, when they're free in the real run.
  They then join the real queue at once, and the other in the round when they're free there. Each "vs"
  includes that try from then on.

## The rules where the brief is silent

- Only the address is kept, so a reload starts over.
- A skill limit covers everyone in the match, including a player's own friends. So friends who are
  far apart wait until their limit covers the gap, and may never be matched.
- A party queues for the modes that all its members asked for. A merged mode is played at its host's
  team size, so a merge can strand a large party.
- The page warns of that. Each warning is read out with its control by a screen reader. None blocks
  anything, or alters which changes are suggested or their order.
  - Settings says "Parties of 3 or more won't fit." under each mode that's merged into a queue with
    smaller teams than its own, for as long as it is. The number is the host's team size plus one.
  - A suggested merge says the same if any mode that it moves has larger teams than the new host's.
    That includes modes that move along with the one that's named.
  - Any suggested change says "Strands 4 waiting players." if that many fit one of their queues now,
    and would fit none afterwards. Giving a mode its own queue back can do that too. The sentence is
    left out if there are none.
- A change applies at once to those who are waiting. Matches that have begun go on, even on a server
  that's been closed.
- Each arrival is a new person, who plays one match of ten minutes, or gives up when their patience
  runs out. Nobody comes back by themselves. Bad nights don't make the audience shrink any faster.
- A party gets a last try in the round where its patience runs out. A limit that widens enough by
  that round "gets there", and the page says when one would come too late.
- The matcher runs every five seconds. For each party it tries the largest teams first, and of modes
  of one size the one listed first. On the nearest server that has a match for them, it takes the
  partners who are closest in skill. They then play on whichever server they can all reach with the
  lowest total ping.
- A party that has no fair match at this moment is told what it's short of now, even if the next round
  will match it.
- A party's "best chance" is the mode, and the server in reach, that lack the fewest players by the
  "…close in skill" count. So one that has enough players, whose parties don't add up, comes first.
  A tie goes to the one that gets past the most shortages. After that it goes by the players to spare,
  close in skill and then on the server, and last to the smaller mode, the one listed first and the
  nearer server. The headline, the explanation, the three counts, the lists and the bright stars all
  describe that chance.
- The answer tries opening each closed server, giving each merged mode its own queue, doubling each
  limit, and every merge. It offers all that would get the party a match sooner, soonest first. A tie
  goes in that order, and of servers, to the one where the party's worst ping is lowest.
- Of the merges that would help a party, only the quickest is offered. Moving a merged mode to another
  queue counts as one, if that's quicker than giving the mode its own.
- The clock is the studio's, in US East. The game launches at 18:00, and the page opens at 23:00.
- "Gave up" is out of the players whose wait has ended. The wait, the ping and the skill spread, which
  is a match's best player less its worst, are averaged over those who were matched. "The past hour" is
  this minute and the 59 before it.
- The Modes table covers the same hours as Regions. It counts each player once, under the mode that
  their party chose first, whatever they played. Days lists today only from 01:00.
- A test party's skills are separated by commas or spaces. They're refused wherever a number of one
  digit is followed directly by a comma and a number of three digits, and the hint then reads "Write
  1500, not 1,500." So "1500,1620", "900,950" and "1, 500" are each two friends.
- Escape closes the answer, unless a table's popup is open or the focus is in a text field or a list.

## The code

| In site/src | |
|-|-|
| rules/ | A game's design, the lobby, the matcher and the reasons for a wait, with no page in them |
| rules/proofs/ | The lemmas that the matcher's proof uses |
| simulation/ | The audience, the totals, and the two runs side by side |
| draft.stet | The "New simulation" form's rules |
| link.stet | The link. Those that were sent have to go on working, so saved/ records its type |
| session.stet | The page's state and its clock |
| views/ | The panels, each with its styles and its page tests |

The page uses Stet's look, data tables, tabs, dialogs, toasts, tooltips, shortcuts and icons. It leaves out:

- extra/panes, since the panels rearrange themselves for the screen and the page scrolls.
- extra/zoomable, since the sky and the map are meant to be seen whole, and stars have to be clicked.
- Menus and the combobox, since no list has more than six choices.
- The range slider for patience, since a studio types its exact numbers, and is told if they cross.
- A data table for a match's roster, which groups friends under their team and has nothing to sort,
  or for the form's rows of fields.
