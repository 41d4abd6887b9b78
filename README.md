# A Round Across the Lake

A blockade game for two, in which every move adds a note to one circular song. Three boats sail round a ring of sixteen beats, singing the same tune a few beats apart, so each note is also heard against others far across the water. The last player to place a note wins, and the finished round is sung back over the lake. The page synthesizes all of its sound.

It's written in Stet, whose pages are experimental. It has only been tried in Chromium.

    stet run --watch    # serves it at http://127.0.0.1:8080, with Node 22.15 or later
    stet test           # runs the tests, some of which need Chromium
    stet prove          # proves the claims
    stet release        # writes the site to site/dist

## How to play

Choose one of your notes, and press a lily. **Each petal is a note that still fits there,** so you needn't know any music: knock off the other side's petals, and keep your own. Point at a lily to see which would fall. A refused note costs no turn.

**New game** offers three rivals or a friend on the same screen, either side, and three spacings of the voices. **Listen** sings the round so far, and any square of the chart can be pressed to hear it. **Share** copies a link to a finished round. **How to play** lists the keys. The game is kept across reloads. If two tabs are playing, the one that changed last is kept.

## The rules

- Sun has do, mi and sol, and goes first. Moon has re, fa and la. A note can be used any number of times, and a beat holds one note.
- **Pairs.** Notes that are sung at the same time can't be one step apart in do, re, mi, fa, sol, la.
- **Leaps.** Notes on neighboring beats have to be one or two steps apart.
- Both hold across the end of the loop. An empty beat is a rest, and no leap is counted over it.
- A side that has no legal note on its turn loses.
- Each refusal names and plays the refused note and one that's in its way.
- A rival judges a move by its own legal notes less yours, and puts a win above any lead. Duckling weighs three moves at random, and Heron weighs them all. Loon, who also gives the hints, looks three turns further.

The third voice sings an octave lower. The chart judges the notes that are sung, and not their fading echoes.

## What's proved

- Every note in a song fits every other by both charts, including across the end of the loop. A move is accepted exactly when it fits and belongs to the side whose turn it is, and a refused move leaves the game as it was.
- The beats that count as sung together are exactly those on which two voices meet.
- The chart of pairs forbids exactly the harsh intervals: seconds, sevenths and tritones. In the score of the whole round, no two overlapping notes make one, on any lap.
- A refusal identifies a note that's really in the song, and a true reason. Its score has both notes, and no others.
- A side's list of legal moves has all that fit, and no others. The game ends exactly when the side to move has none, and the winner placed the last note.
- A rival's choice is legal, and it has none only when the game is over. The way that it crosses off notes as it looks ahead agrees with the rules.
- The two sets of notes are mirror images under both charts. That says nothing about the worth of going first.

These claims are about calls that return. They don't rule out a panic.

## What's only tested

- That Heron and Loon choose the best move by their own measure, compared with a plain search, and that each rival usually beats the one before it.
- That the score leaves no note out, and the order and timing of a refusal's two notes.
- All that the page says, draws and sends to the speaker, and its undo, hints, keys, saving and links.
- The arithmetic of pitch, vowels and echo. Tests run the real audio nodes, but don't hear them. Their pitch and level were measured once in Chromium, and nobody has judged the sound by ear.

## The code

| In site/src | Files |
|-|-|
| Rules, with no vars or views | chart, round, song, game, rival, score, setup, notation |
| Sound | timbre, choir, speaker |
| State | session, concert, keeping, commands |
| What's shown | app, and the rest |

The page uses Stet's look, icons, dialog, toasts, tooltips, shortcuts and list_keys. It leaves out two parts that might have fitted:

- extra/data_table shows records to sort and filter. The chart is a fixed square of buttons with headings on both axes, so it's a plain table.
- extra/undo keeps copies of a value in memory. A game already has its list of moves, so Undo shortens that, and still works after a reload.
