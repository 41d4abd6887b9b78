# A Round Across the Lake

A blockade game for two, in which every move adds a note to one circular song. Three boats sail round a ring of sixteen beats, singing the same tune a few beats apart, so each note is also heard against others far across the water. The last player to place a note wins, and the finished round is sung back over the lake. The page synthesizes all of its sound.

It's written in Stet, whose pages are experimental. It has only been tried in Chromium.

    stet run --watch     # serves it at http://127.0.0.1:8080, with Node 22.15 or later
    stet test            # runs the tests, some of which need Chromium
    stet test --scripts  # also tests the built page's sound, workers, keys, layout, contrast and Share, with `chromium` or CHROME_PATH
    stet prove           # proves the claims
    stet release         # writes the site to site/dist

## How to play

Choose one of your notes, and press a lily. **Each petal is a note that still fits there,** so you needn't know any music: knock off the other side's petals, and keep your own. Point at a lily to see which would fall. A refused note costs no turn.

**New game** offers three rivals or a friend on the same screen, either side, and three waters, which space the voices differently. **Listen** sings the round so far, and the water's name beside it changes the water as you play. Any square of the chart can be pressed to hear it. **Share** copies a link to a finished round. **Look back** finds the note that lost it, and lets you try again from there. **How to play** lists the keys, and holding a shortcut doesn't repeat it.

## The rules

- Sun has do, mi and sol, and goes first. Moon has re, fa and la. A note can be used any number of times, and a beat holds one note.
- **Pairs.** Notes that are sung at the same time can't be one step apart in do, re, mi, fa, sol, la.
- **Leaps.** Notes on neighboring beats have to be one or two steps apart.
- Both hold across the end of the loop. An empty beat is a rest, and no leap is counted over it.
- A side that has no legal note on its turn loses.
- Each refusal names and plays the refused note and one that's in its way.
- A rival judges a move by its own legal notes less yours, and puts a win above any lead. Duckling weighs three moves at random, and Heron weighs them all. Loon, who also gives the hints, looks three turns further.

The third voice sings an octave lower. The chart judges only the notes that are sung, so a fading echo may sound a step away from the next note.

**Changing the water**

- The game's water is named beside Listen. On a person's turn in an unfinished game, the name opens a menu that offers the other two. Choosing the water that it's already on does nothing.
- The game goes on there with the same notes, rival, side and turn. The change drops any refusal or hint, and falls silent. If the side to move has no note there, it loses, and the round is sung.
- **A water on which two of the placed notes would clash is refused,** since every note has to fit every other, and a change never removes one. The page names, marks and plays the pair as that water would have it, and the game stays as it was. If several pairs clash, it's one with the first note that couldn't have been placed there.
- It's still the same game. A change doesn't count as a note placed by a person, and never changes the last game. Undo takes back notes, and leaves the water alone.
- Reloads, Play again, Last game, Share and Look back take the game as if it had been on its latest water from the start.

**Keeping games**

- The game is kept across reloads. Play again and New game don't ask first. The game that they replace is kept too, with its rival, side and water.
- A browser that's killed, rather than closed, may lose the last minute of play.
- Only one replaced game is kept. A game that holds no note placed by a person is never kept, and nor is a shared round.
- **Last game** brings the kept game back, silently, and keeps the one that it replaces by the same rule. The button is absent when nothing is kept, and while a shared round is showing.
- The sides aren't even, so against a rival, Play again swaps them, and keeps the rival and the water. Sun still goes first. Between friends, nothing is swapped.

**Looking back**

- A finished game and a shared round have a **Look back** button, which shows the ring after any number of notes. Petals, their counts and Listen follow that step. Lilies place nothing, and Hint and Undo do nothing.
- **Earlier** and **Later** step one note, and stop at the ends. The list of notes jumps to just before any of them. **Done** or Escape returns to the finished game.
- Earlier and Later stay in one place through every step, at every size, however the text wraps.
- Later sings what placing its note did, which for the last note is the whole round. Opening, Earlier, a jump and leaving fall silent.
- Each step says which side can force a win, exactly. Every petal after which the side to move still can is marked, and no other. The marks are named in words, and can be told without their color.
- A note is a **slip** if its side could force a win before it, and can't after it. The list marks every slip, and the last one is the **turning point**. Look back opens just before that, or on the empty ring if there's no slip.
- Until it has worked the game out, the page says so, shows the finished ring with no verdict, and answers presses. If you step in that time, it stays at your step. On a laptop it takes ten seconds at most.
- At any step but the last, **Try from here** begins a game with the notes that are showing, and the same rival, side and water. From a shared round, it's a game between friends. It replaces the newest game as New game does.
- The copied notes can be undone, but don't count as placed by a person, even after a reload. A note that's placed where one was undone does count.
- Looking back saves nothing, and other tabs don't follow it. A reload, New game or Last game ends it. So does a change of game or an Undo in another tab, unless this tab shows a shared round.
- At 375 by 667 and at 667 by 375, the whole ring, who can force a win, Earlier and Later show together without scrolling.

**Tabs**

- Tabs share one game and one last game. After a move, Undo, or change of game or water in one, the others show it, drop any refusal or hint, and fall silent. A tab that shows a shared round goes on showing it.
- No tab saves an older game over a newer one. If a tab has missed a change, as a frozen one may, any lily, Hint, Undo, Play again, Last game or any choice of water there only brings it up to date. Nothing is placed, refused, hinted or sung. New game replaces the newest game, and keeps that one.
- **A tab that follows the others never answers a lily or Hint by a game older than the saved one,** even if the save comes while the hint is being worked out.
- A rival answers each turn once, the same in every tab, even if the tab that you moved in is closed. That tab sings the answer, and while you listen there, the rival waits. If it's gone, another tab answers about a second later than it would have.
- If the browser won't save, the page says so and plays on. That tab then stops following the others, and never erases what they save.

**The page**

- **Outside dialogs and menus, if you press the middle of a button and then the same spot again, the second press never changes the game or the last game by way of a different button.**
- At 1024 by 768 and larger, a second press on Undo or Last game does that button's job again, if there's still one to do. On a smaller screen it may miss.
- No click scrolls the page, but those on Look back and Done. If a press leaves less to show, the page keeps its length until you press again further up.
- The threads between beats that are sung at once are plain to see, lit or not.
- A refused leap marks the square that plays its two notes in the order that they're sung, also where the loop joins up. A clash marks the refused note's row.
- A phone held sideways shows the whole ring, the notes of the side to move, and all of the prompt, refusal or result, without scrolling. The chart is below them.
- An upright window that's 600 to 834 wide and at least 900 high shows the whole ring, the notes of the side to move, and all of the prompt, refusal or result, without scrolling. In Look back, it shows the ring, who can force a win, Earlier and Later.
- With forced colors, light or dark, the scenery goes, and the numbers, threads and top buttons are plain to see. New game's chosen cards, the refused square and the page's other marks stand out by more than color.
- A key that's pressed with Alt, Ctrl or Meta is left to the browser.
- If the browser refuses the clipboard, Share shows the whole link.

## What's proved

**The game**

- Every note in a song fits every other by both charts, including across the end of the loop. A move is accepted exactly when it fits and belongs to the side whose turn it is. It adds that note and keeps the water. A refused move leaves the game as it was.
- The three voices come in one after another. The beats that count as sung together are exactly those on which two voices meet.
- The chart of pairs forbids exactly the harsh intervals: seconds, sevenths and tritones.
- When a side's own note is refused, the refusal identifies a note that's really in the song, and a true reason.
- A side's list of legal moves has each one that fits just once, and no others. The game ends exactly when the side to move has none, and the winner placed the last note.
- Taking back a side's move removes its latest note and any reply, keeps all else, and makes it that side's turn. If it hasn't moved, nothing changes.
- A game that's written as text, for a link or a save, reads back the same. No other text reads as that game.
- Neither side has the better notes: turning the scale upside down swaps the two sets, and keeps both charts. Going first may still help or hurt.

**Changing the water**

- A change is accepted exactly when every placed note would fit every other on the new water. Otherwise the refusal identifies two notes that are really in the song, and would clash there.
- It puts the game on the chosen water, with the same notes in the same order, and the same turn, rival and side.
- It leaves the last game alone, and doesn't count as a note placed by a person.

**Keeping games**

- When a new game or a try (from Try from here) replaces a game that still holds a note placed by a person, the replaced game becomes the last game, and the earlier last game is gone. Otherwise the last game stays. A move or an Undo leaves it alone.
- A try has the same rival, side and water, and just the notes up to its step. Those copies don't count as placed by a person, but a note that a person places where one was undone does. So a try that no person has added to never becomes the last game itself, whatever a rival has added.
- The Last game button gives back the last game, with its moves, rival, side and water. The game that it replaces is kept only if it holds a note placed by a person.
- So a game that holds such a note can be brought back after one new game, or after two with no play in between.
- The game and the last game read back the same from the record that's saved, including which notes were copied.
- Playing again keeps the rival and the water, and swaps your side exactly when there's a rival.

**Tabs**

- The page never refuses a note or a water, or gives a hint, without having looked for a newer save and found none. That it looks again after Loon has thought, and that looking finds every newer save, are only tested.

**Looking back**

- Each step's verdict names the one side that can force a win, and marks exactly the legal notes after which the side to move still can. That takes in every way of playing on to the end on the same water, as forcing.stet defines it.
- A side that can force a win, and plays only marked notes, has one on each of its turns and wins against any replies. Any other note lets the other side force a win.
- The slips are exactly the notes whose side could force a win before them and can't after, and the turning point is the last slip. The loser made that one, and the winner could force a win at every step after it. With no slip, the winner could from the start.
- The compiler checks that opening, stepping, jumping and leaving never touch the browser's storage. That Hint, Undo and the lilies do nothing meanwhile is only tested.

**What's sung**

- In the whole round, every voice sings every note once on every lap, at the right moment, and nothing else.
- A note that's just been placed is sung alone, and then joined by exactly the notes that the other voices have at that moment.
- In neither of those do two overlapping notes make a harsh interval.
- A refusal sings its two notes and no others, one at a time, with neighbors in the tune's order. If they clash, two voices that would meet on those beats then sing them together, which is harsh. No other refusal is harsh. That the chart marks the matching square is only tested.
- In a round, a new note or a refusal, every tone lasts at least a beat, and no voice has two at once.

**The rivals**

- A rival's choice is legal, and it has none only when the game is over.
- However far it looks ahead, its lists of both sides' legal notes are those that the rules give.
- Heron and Loon choose a move that no other beats, by the measure in the rules above, which position.stet defines with no shortcuts. Duckling's is the best of at least three legal moves, or of all if there are fewer.
- Heron and Loon never pass up a note that wins at once. Loon never allows a reply that wins at once, unless every move would.

**Where the proofs stop**

- They cover the rules, and little of the page around them. That the page hands the rules the right game, water, step, side and rival, and then shows, plays and saves their answers, is only tested.
- Look back and the rivals don't allow for a later change of water. In a try, a change can take away a win that was forced.
- They take the tables of the notes' semitones and the voices' entries as given. Which voice sings a refused leap, the third voice's octave, and how long a new note or a clash is held are only tested.
- Playing, taking back, moving a game to other water, finding the winner, writing a game, reading any text, working out what's sung for a round, a new note or a refusal, choosing a move and finding the notes to mark always end, and never panic. That leaves out running out of memory, or of stack in a search, which is four calls deep for a rival and sixteen for a verdict. A panic in the rest of the page isn't ruled out.
- `stet prove` says that five claims assume that `Water.beat_at` returns. That function finds a voice's beat at a given time. It could only overflow at a hugely negative time, and nothing is sung before time 0.

## What's only tested

- That Duckling is no better than the best of three random moves, that Heron settles a tie either way, and that each rival usually beats the one before it.
- That the rival who answers is the one that was chosen, and that hints are Loon's.
- That tabs follow each other, that one which has missed a save can't lose it, and that they all give the rival's same answer, once. The compiler checks that a game is saved only by the function that looks for a newer save. A browser has no lock on its storage, so if a press in one tab comes within a few milliseconds of another tab's save, one of the two changes may be lost.
- That other waters are offered only on a person's turn, that choosing the same one does nothing, which pair is named when several clash, and that on a phone the water's name takes no more room.
- That a shared round is never kept, and that saves from before Last game or Try from here still open.
- The layout of a sideways phone, at five sizes from 640 by 360 to 956 by 440. A window that's under 360 pixels high keeps its lilies 44 wide, and may need scrolling.
- That a second press never changes a game by another button, and that Undo and Last game stay under the pointer on a large screen (test/pressing.mjs). That Earlier and Later stay still (test/stepping.mjs). What an upright tablet shows (test/upright.mjs). These draw their sizes, lettering and scrolling, and SEED draws others.
- That the page's lines and marks can be seen with Chromium's light and dark forced colors (test/contrast.mjs).
- That Look back opens at the turning point, shows and sings the right step, and ends when it should, and its layout at 375 by 667 and 667 by 375.
- That Look back takes presses while it works, and is done in ten seconds, with or without a worker (test/looking.mjs). The slowest games took about half a second where this was written. If the worker is silent, that's three seconds more. Without one, a press may wait for one step's search.
- The width and contrast of the threads (test/threads.mjs).
- That keys with Alt, Ctrl or Meta are left alone (test/keys.mjs), and that Share shows the whole link if the clipboard is refused (test/sharing.mjs).
- That answers and hints still come if the browser's worker is missing, or is silent for three seconds (test/thinking.mjs).
- All that the page says, draws and sends to the speaker, and its Undo button, keys, storage and links. So is what's sung for a chosen note and for a square of the chart.
- The arithmetic of pitch, vowels and echo.
- The sound itself. test/hearing.mjs presses the built page's buttons in Chromium, renders its audio nodes to memory, and measures the samples. It checks each pitch, each voice's place and octave, a refused clash, every tick of one finished round, the echo, clipping, Mute and Stop, and that a piece starts whole and with its picture on a simulated slow device. It doesn't check that the vowels can be told apart, and the picture doesn't allow for a loudspeaker's own delay. Nobody has judged the sound by ear.

## What's checked at run time

- A saved or linked game is played again move by move, and dropped if it breaks a rule, or has more copied notes than notes. A link also has to hold a finished game.
- A saved last game is dropped if no person has placed a note in it.
- Before Look back shows any verdict, it checks that it has one for each step of this very game.
- If the page ever tried the other side's note, that press would end in a panic, and leave the game as it was.

## The code

| In site/src | Files |
|-|-|
| Rules, with no vars or views | chart, round, song, game, rival, score, setup, shelf, notation, petals, solver, review |
| The models for the rivals' and the verdicts' claims, which never run | position, forcing |
| Sound | timbre, choir, speaker |
| State | session, lookback, concert, keeping, commands, background |
| What's shown | app, and the rest |

The page uses Stet's look, icons, dialog, menus, toasts, tooltips, shortcuts and list_keys. It leaves out two parts that might have fitted:

- extra/data_table shows records to sort and filter. The chart is a fixed square of buttons with headings on both axes, so it's a plain table.
- extra/undo keeps copies of a value in memory. A game already has its list of moves, so Undo shortens that, and still works after a reload.
