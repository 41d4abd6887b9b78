# A Round Across the Lake

This is a game for two, in which every move adds a note to one circular song. Three boats sail round a ring of sixteen beats and sing the same tune a few beats apart, so each note is also heard against others far across the water. Each note that you place takes choices away from the other side, and the last player to place one wins. The finished round is then sung back over the lake.

You needn't know any music, and you can play against the computer or a friend. The game is a web page with no server, and it synthesizes all of its sound.

## How to run it

    stet run --watch

Then open http://127.0.0.1:8080. That needs Node 22.15 or later. The page is written in Stet, whose pages are experimental, and it has only been tried in Chromium.

    stet test            # runs the tests, some of which need Chromium
    stet test --scripts  # also runs test/ on the built page, with `chromium` or CHROME_PATH
    stet prove           # proves the claims
    stet release         # writes the site to site/dist

## How to play

Each beat of the ring is a water lily, and **each petal is a note that still fits there.** Choose one of your three notes, and press a lily to place it. Try to knock off the other side's petals and keep your own. Point at a lily to see which would fall.

**New game** offers three rivals or a friend on the same screen, either side, and three waters, which space the voices differently. **Listen** sings the round so far, and any square of the chart can be pressed to hear it. **Share** copies a link to a finished round, and **Look back** finds the note that lost it. **How to play** lists the keys.

## An example

1. Press New game, choose A friend and Calm, and press Begin.
2. Choose mi, and press beat 1. Then place re on beat 8, and sol on beat 5. Each side now has 27 petals left.
3. Choose re, and press beat 13. The page plays the two notes that are at fault, and it's still Moon's turn.

   > **Those two clash**
   >
   > One voice would sing “re” on beat 13 while another sings “mi” on beat 1.

4. Go on with fa 10, mi 15, la 12, do 14, la 3, mi 9, fa 2, mi 7 and re 16, where each number is a beat. The page says "Moon wins", and sings the round.
5. Press Share, which copies this link. Open it, and press Hear it.

   http://127.0.0.1:8080/?round=calm-a3h2e5j4o3l6n1c6i3b4g3p2

## The rules

### Placing notes

- Sun has do, mi and sol, and goes first. Moon has re, fa and la. A note can be used any number of times, and a beat holds one note.
- **Pairs.** Notes that are sung at the same time can't be one step apart in do, re, mi, fa, sol, la.
- **Leaps.** Notes on neighboring beats have to be one or two steps apart.
- Both hold across the end of the loop. An empty beat is a rest, and no leap is counted over it.
- A side that has no legal note on its turn loses.
- A refusal costs no turn. It names and plays the refused note and one that's in its way, and marks their square of the chart. For a clash, that's in the refused note's row. For a leap, it's the square that plays the two in the order that they're sung, also where the loop joins up.
- The third voice sings an octave lower. The chart judges only the notes that are sung, so a fading echo may sound a step away from the next note.
- A rival judges a move by its own legal notes less yours, and puts a win above any lead. Duckling weighs three moves at random, and Heron weighs them all. Loon, who also gives the hints, looks three turns further.

### Changing the water

- On a person's turn in an unfinished game, the water's name beside Listen opens a menu that offers the other two. Choosing the same water does nothing.
- The game goes on there with the same notes, rival, side and turn. The page drops any refusal or hint, and falls silent. If the side to move has no note there, it loses, and the round is sung.
- A water on which two of the placed notes would clash is refused, since a change never removes a note. The page names, marks and plays the pair as that water would have it, and the game stays as it was. If several pairs clash, it's one with the first note that couldn't have been placed there.
- It's still the same game, so the last game doesn't change, and Undo takes back only notes. Reloads, Play again, Last game, Share and Look back take the game as if it had been on its latest water from the start.

### Keeping games

- The game is kept across reloads. A browser that's killed, rather than closed, may lose the last minute of play.
- New game, Play again, Try from here and Last game replace the game without asking. The replaced game becomes the *last game*, with its rival, side and water, if it holds a note that a person placed. There's only one last game, and a shared round is never kept.
- A change of water doesn't count as such a note. Nor do the notes that Try from here copies, even after a reload, but one that's placed where a copy was undone does.
- **Last game** brings the last game back, silently. The button is absent when there's none, and while a shared round is showing.
- The sides aren't even, so against a rival, **Play again** swaps them, and keeps the rival and the water. Sun still goes first. Between friends, nothing is swapped.
- If the browser won't save, the page says so and plays on. That tab then stops following the others, and never erases what they save.

### Looking back

- **Look back** shows a finished game or a shared round after any number of its notes. The petals, their counts and Listen follow that step, and the lilies, Hint and Undo do nothing.
- **Earlier** and **Later** step one note, and stop at the ends. The list of notes jumps to just before any of them. **Done** or Escape returns to the finished game.
- Later sings what placing its note did, which for the last note is the whole round. Opening, Earlier, a jump and leaving fall silent.
- Each step says exactly which side can force a win. It marks every petal after which the side to move still can, and no other. The marks are named in words, and can be told without their color.
- A note is a *slip* if its side could force a win before it, and can't after it. The list marks every slip, and the last one is the *turning point*. Look back opens just before that, or on the empty ring if there's no slip.
- Working the game out takes ten seconds at most on a laptop. Until then the page says so, shows the finished ring with no verdict, and answers presses. If you step in that time, it stays at your step.
- At any step but the last, **Try from here** begins a game with copies of the notes that are showing, which can be undone. It has the same rival, side and water. From a shared round, it's a game between friends.
- Looking back saves nothing, and other tabs don't follow it. A reload, New game or Last game ends it.

### Several tabs

- Tabs share one game and one last game. After a move, an Undo, or a change of game or water in one, the others show it, end any look back, drop any refusal or hint, and fall silent. A tab that shows a shared round goes on as it was.
- No tab saves an older game over a newer one, and none that follows the others answers a lily or Hint by the older one. If a tab has missed a save, as a frozen one may, New game and Try from here replace the newest game. Any lily, Hint, Undo, Play again, Last game or choice of water only brings the tab up to date, and nothing is placed, refused, hinted or sung. That holds even if the save comes while a hint is being worked out.
- A rival answers each turn once, the same in every tab. The tab that you moved in sings the answer, and while you listen there, the rival waits. If that tab is closed, another answers about a second later than it would have.

### The screen and the keys

- A phone held sideways, which has the chart further down, shows the whole ring, the notes of the side to move, and all of the prompt, refusal or result, without scrolling. So does an upright window that's 600 to 834 wide and at least 900 high. In Look back, that window and a phone of 375 by 667, either way up, show the ring, who can force a win, Earlier and Later. A window that's under 360 pixels high keeps its lilies 44 wide, and may need scrolling.
- Outside dialogs and menus, if you press the middle of a button and then the same spot again, the second press never changes the game or the last game by way of a different button.
- Earlier and Later stay in one place through every step, at every size, however the text wraps. At 1024 by 768 and larger, a second press on Undo or Last game does its job again, if there's still one to do. On a smaller screen it may miss.
- No click scrolls the page, but those on Look back and Done. If a press leaves less to show, the page keeps its length until you press again further up.
- The threads between beats that are sung at once are plain to see, lit or not. With forced colors, light or dark, the scenery goes, and the numbers, threads and top buttons are plain to see. New game's chosen cards, the refused square and the page's other marks stand out by more than color.
- Holding a shortcut doesn't repeat it. A key that's pressed with Alt, Ctrl or Meta is left to the browser.
- If the browser refuses the clipboard, Share shows the whole link.

## What's proved

**The game**

- Every note in a song fits every other by both charts, including across the end of the loop. A move is accepted exactly when it fits and belongs to the side whose turn it is. It adds that note and keeps the water. A refused move leaves the game as it was.
- When a side's own note is refused, the refusal identifies a note that's really in the song, and a true reason.
- A side's list of legal moves has each one that fits just once, and no others. The game ends exactly when the side to move has none, and the winner placed the last note.
- The three voices come in one after another, and the beats that count as sung together are exactly those on which two voices meet. The chart of pairs forbids exactly the harsh intervals, which are seconds, sevenths and tritones.
- Neither side has the better notes, since turning the scale upside down swaps the two sets and keeps both charts. Going first may still help or hurt.
- Taking back a side's move removes its latest note and any reply, keeps all else, and makes it that side's turn. If it hasn't moved, nothing changes.
- A change of water is accepted exactly when every placed note would fit every other there. Otherwise the refusal identifies two notes that are really in the song, and would clash there. The change keeps the notes in their order, the turn, the rival, the side and the last game, and doesn't count as a person's note.

**Keeping games**

- A new game, a try and Last game keep the game that they replace exactly when it holds a person's note. Otherwise a new game or a try leaves the last game alone, as do a move and an Undo. Last game gives it back with its moves, rival, side and water, even after two new games with no play in between.
- A try has the same rival, side and water, and just the notes up to its step. Those copies don't count as a person's, but a note that a person places where one was undone does. So a try that no person has added to never becomes the last game, whatever a rival has added.
- Playing again keeps the rival and the water, and swaps your side exactly when there's a rival.
- A game that's written as text reads back the same, and no other text reads as that game. The game and the last game read back the same from the record that's saved, including which notes were copied.
- The page never refuses a note or a water, or gives a hint, without having looked for a newer save and found none. The step that replaces a saved record fails unless that's the one that the tab last saw, and the compiler checks that only `keeping.save` saves a game.

**Looking back**

- Each step's verdict names the one side that can force a win, and marks exactly the legal notes after which the side to move still can. That takes in every way of playing on to the end on the same water, as forcing.stet defines it.
- A side that can force a win, and plays only marked notes, has one on each of its turns and wins against any replies. Any other note lets the other side force a win.
- The slips and the turning point are exactly as the rules define them. The loser made the last slip, and the winner could force a win at every step after it. With no slip, the winner could from the start.
- The compiler checks that opening, stepping, jumping and leaving never touch the browser's storage.

**What's sung**

- In the whole round, every voice sings every note once on every lap, at the right moment, and nothing else. A note that's just been placed is sung alone, and then joined by exactly the notes that the other voices have at that moment. In neither do two overlapping notes make a harsh interval.
- A refusal sings its two notes and no others, one at a time, with neighbors in the tune's order. If they clash, two voices that would meet on those beats then sing them together, which is harsh. No other refusal is harsh.
- In all of those, every tone lasts at least a beat, and no voice has two at once.

**The rivals**

- A rival's choice is legal, and it has none only when the game is over. However far it looks ahead, its lists of both sides' legal notes are those that the rules give.
- Heron and Loon choose a move that no other beats, by the measure in the rules, which position.stet defines with no shortcuts. Duckling's is the best of at least three legal moves, or of all if there are fewer.
- Heron and Loon never pass up a note that wins at once. Loon never allows a reply that wins at once, unless every move would.

**Where the proofs stop**

- They cover the rules, and little of the page around them. They take the tables of the notes' semitones and the voices' entries as given.
- Look back and the rivals don't allow for a later change of water. In a try, a change can take away a win that was forced.
- Playing, taking back, moving a game to other water, finding the winner, writing a game, reading any text, working out what's sung for a round, a new note or a refusal, choosing a move and finding the notes to mark always end, and never panic. That leaves out running out of memory, or of stack in a search, which is four calls deep for a rival and sixteen for a verdict. A panic in the rest of the page isn't ruled out.
- `stet prove` says that five claims assume that `Water.beat_at` returns. That function finds a voice's beat at a given time. It could only overflow at a hugely negative time, and nothing is sung before time 0.

## What's checked at run time

- A saved or linked game is played again move by move, and dropped if it breaks a rule, or has more copied notes than notes. A link also has to hold a finished game, and a saved last game has to hold a person's note.
- Before Look back shows any verdict, it checks that it has one for each step of this very game.
- If the page ever tried the other side's note, that press would end in a panic, and leave the game as it was.

## What's only tested

Every other rule is only tested. So is all that the page says, draws, saves and sends to the speaker, and that it hands the proved rules the right game, water, step, side and rival. These are the easiest to mistake for proved.

- Duckling is no better than the best of three random moves, Heron settles a tie either way, and each rival usually beats the one before it.
- Looking for a newer save finds every one, and Hint looks again after Loon has thought. A browser has no lock on its storage, so if a press in one tab comes within a few milliseconds of another tab's save, one of the two changes may be lost.
- A shared round is never kept, and saves from before Last game or Try from here still open.
- The lilies, Hint and Undo do nothing while you look back.
- The right pair is named when several clash on a water, and the right square is marked.
- The sounds of a chosen note and of a square are right. So are the voice that sings a refused leap, the third voice's octave, how long a note is held, and the arithmetic of pitch, vowels and echo.
- A sideways phone is tested at five sizes from 640 by 360 to 956 by 440, and on a phone the water's name takes no more room.

The scripts in test/ check the built page in Chromium.

- hearing.mjs renders the sound to memory, and measures each pitch, each voice's place and octave, a refused clash, every tick of one finished round, the echo, clipping, Mute and Stop. On a simulated slow device, a piece has to start whole and with its picture.
- pressing.mjs, stepping.mjs and upright.mjs check second presses, Earlier and Later, and upright tablets. They draw their sizes, lettering and scrolling, and SEED draws others.
- threads.mjs and contrast.mjs check the threads and forced colors. keys.mjs and sharing.mjs check Alt, Ctrl and Meta, and a refused clipboard.
- looking.mjs and thinking.mjs check that Look back, answers and hints still come if the browser's worker is missing, or is silent for three seconds.

Look back's slowest games took about half a second where this was written, and a silent worker adds three seconds. Without a worker, a press may wait for one step's search. Nobody has judged the sound by ear, nothing checks that the vowels can be told apart, and the picture doesn't allow for a loudspeaker's own delay.

## The code

| In site/src | Files |
|-|-|
| The rules, which have no vars or views | chart, round, song, game, rival, score, lineup, shelf, notation, petals, solver, review |
| The models for the rivals' and the verdicts' claims, which never run | position, forcing |
| Which game is showing, and where it comes from | session, keeping, links |
| What the players and the rival do | playing, holding, hints, answers, remarks, lookback, commands, background |
| Sound | singing, concert, speaker, choir, timbre |
| What's shown | app, and the rest |

`keeping.catch_up` says what each press does about a missed save. button_row.css gives each button its column, and site/layouts.css lists the layouts. Each .tests file in site/src is named for the module or the subject that it tests. They share the sample games and other helpers in site/src/helpers, as the scripts share test/support.

The page uses Stet's look, icons, dialog, menus, toasts, tooltips, shortcuts and list_keys. It leaves out two parts that might have fitted.

- extra/data_table shows records to sort and filter. The chart is a fixed square of buttons with headings on both axes, so it's a plain table.
- extra/undo keeps copies of a value in memory. A game already has its list of moves, so Undo shortens that, and still works after a reload.
