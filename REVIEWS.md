# Reviews

## 2027-01-08, of 8ac6aad

One small bug, which loses nothing. Below, game T is two friends on Calm, after mi 1, re 8 and sol 5.

### Bug: a tab that has missed a save refuses a legal note, and stays out of date

- **Input.** A tab shows T. It misses a save that moves T to Breezy. To stage that, run `localStorage.game = '{"your_side":"sun","game":"breezy-a3h2e5"}'` in the tab's own console. Choose re, and press beat 13.
- **Right answer.** The tab shows T on Breezy, and places and refuses nothing. README.md says that in such a tab a move "only brings it up to date". Re 13 is legal on Breezy, by the ticket's first case.
- **What it did.** It said "Those two clash", for re 13 and mi 1, and went on showing Calm. A second press did the same. It caught up only on a note that's legal in the old game. With `calm-` saved instead, it refused re 1 "because of “mi” on beat 1", a note that had gone, and Hint advised on the old game too.
- **How likely.** I saw it only with a staged save. In Chromium, a tab that was really frozen, and one that came back by the Back button, both caught up by themselves.

### For the owner to decide

1. **Try from here drops the last game, even if you add nothing.** With a finished game showing and sol 4 on Breezy as the last game, press Look back, Try from here and Last game. The finished game is back, and the Breezy one is gone for good. That follows the rules, but README.md's list of what's proved read as if an untouched try cost nothing.
2. **A change of water can lose the game unasked, and Undo doesn't restore the position.** Play the ticket's fifth case as Moon against Heron, and choose Choppy. Heron wins. Undo takes away your la 6 and Heron's mi 16, and stays on Choppy. The ticket asks for both, but the menu gives no sign of which waters would lose, or be refused. Of 92 random choices of water, 41 were refused, which bears on README.md's open question.
3. **A win that Look back calls forced can be escaped by changing the water.** On Calm, after sol 8, fa 1, do 11 and la 3, it says "Moon can force a win". Try from there, and Sun can choose Breezy at no cost, where Look back says of the same notes that Sun can. The ticket keeps Look back as it was, but nothing on the page says that a verdict holds for one water only.
4. **Two presses at the same instant lose one, silently,** as README.md warns. With fa 10 in one tab and Breezy in another, timed by a script, the note was lost 12 times out of 12. The tabs always ended up agreeing. A person could hardly do this.
5. **On an upright tablet, the words of a refusal are off the screen.** At 768 by 1024, press re 13 in T. The pair is marked and played, but its names are below the fold, as are the prompt and part of the note buttons. The prompt doesn't fit at 375 by 553 or 320 by 568 either. Nothing promises those sizes.

### What I tried, and found sound

All of it was on the built page in Chromium, mostly with real mouse, touch and key events. Nothing was judged by ear.

- 770 random actions across two tabs, against a model written apart from the program: notes, refusals, changes of water, Undo, reloads, New game, Play again, Last game and Try from here. The ring, the petal counts and the save always matched. Heron's moves were the best by its measure, and so were Loon's and the hints wherever fewer than 22 moves were open.
- Look back on 60 games of 7 to 16 notes, on all three waters, against a separate solver. All 789 verdicts and sets of marks matched, as did the slips and turning points. The slowest took half a second.
- The pitch and time of every tone that's scheduled for nine finished rounds, and a rival waiting for Listen while a second tab opens.
- Storage that's full, freed again, denied or cleared. Links that are damaged, unfinished, very long or have other parameters.
- Double presses on nine buttons at five sizes, a held Enter, shortcuts in the open menu, dismissing it on a lily, and Escape in a dialog over Look back. A refused water at fifteen sizes.
- In a copy, I added a save to leaving Look back, and one that skips the check for a newer save. The compiler refused both.

## 2027-01-08, a second review, of 53eee73

Two bugs, in which a button moves from under the pointer and a second press does something else. The first loses notes. No rule of the game gave a wrong answer. The code hasn't changed since the review above, so its bug still stands.

Both begin from this position, in a window of 1366 by 768. Two friends place sol 4 on Breezy. They begin a New game on Calm, and finish it with mi 1, re 8, sol 5, fa 10, mi 15, la 12, do 14, la 3, mi 9, fa 2, mi 7 and re 16. The text was set in Liberation Sans, which has Arial's widths, and another font may wrap differently.

### Bug 1: pressing Last game again takes a note out of the last game

- **Input.** Click the middle of Last game, wait a second, and click again without moving the mouse.
- **Right answer.** The finished game comes back, and sol 4 on Breezy is the last game again. Pressing it twice is how one looks at the other game and returns, as in the ticket's third case. At the least, neither game should change.
- **What it did.** After the first click, Undo was under the pointer. The second removed sol 4 and saved that, and there's no redo. Last game then brought the finished game back, and no last game was left. With a last game of four notes against Heron, the second click removed two.
- **Where.** Going from a finished game to an unfinished one, at all five sizes that I tried from 1024 by 768 to 1920 by 1080, and by touch at 820 by 1180. It didn't happen on six phone sizes, by keyboard, or with a quick double click.

### Bug 2: pressing Earlier twice ends Look back and changes the game

- **Input.** Press Look back, and then Later until all twelve notes show. Click the middle of Earlier, wait a second, and click again without moving the mouse.
- **Right answer.** The ring after ten notes, with nothing saved. README.md says that Earlier steps one note, and it's a button that's meant to be pressed again and again.
- **What it did.** After the first click, the buttons rose by 19 pixels, and Last game was under the lower half of where Earlier had been. The second click closed Look back, and showed and saved sol 4 on Breezy as the game. The finished game became the last game, so it can be brought back.
- **Where.** At all four sizes that I tried from 1280 by 800 to 1920 by 1080, and on the third click at 1024 by 768. The buttons also jump at 640 by 360 and 820 by 1180, and Later does on leaving the empty ring at 1024 by 768, but there the next press hit nothing.

### For the owner to decide

1. **In a high-contrast theme, New game doesn't show what's chosen.** With forced colors emulated, choose Heron and Choppy. All nine cards look alike. In the light theme the chart's refused square isn't marked either, and the beat numbers are faint.
2. **A browser that's killed loses the latest part of the game.** I placed nine notes four seconds apart, waited twenty seconds and killed Chromium. It reopened with one note, and no warning. README.md promises only reloads, and `stet doc PAGES.saving` describes this.
3. **A late hint replaces a note that you've chosen since.** With the worker's script stalled, press Hint in T, and the page shows nothing for three seconds. Choose la meanwhile. The hint then switches it to fa, so a press on beat 6 placed fa. It also wipes a refusal that came in that time. Normally a hint took 0.7 seconds at most.
4. **Mute is forgotten on a reload,** so the next note is sung aloud.
5. **A larger browser font shrinks the ring.** With a font size of 24 at 1280 by 720, it's under 300 pixels wide, and the petals' names are about five pixels high.
6. **The page is never idle.** Silent and untouched, it used 40% of a core, against almost none with reduced motion. That's with no GPU, so a real device may use much less.

### What I tried, and found sound

All of it was on the built page in Chromium, with real mouse, touch and key events. Nothing was judged by ear, or with a screen reader.

- Against a model written apart from the program: the petals that would fall for 288 pointed lilies, the words, marks and pitches of 188 refusals of all four kinds, and all 72 squares of the chart. Loon's answers and the hints were the best by its measure in 36 openings of up to three notes, most of which are wider than the first review checked.
- Undo, Last game, New game, a square of the chart and a reload, from the same tab and from another, while Listen held back a rival's answer. No stale answer was placed. With either tab really hidden, the tab that moved sang the answer, once.
- The ticket's rule that phones keep what they showed. In seven states at eleven sizes, the ring and the panels that I measured end where they did in 6cb4a3e. The menu of waters and both dialogs could be used at sixteen sizes. A tab of that older build followed a change of water.
- Seven damaged saves, Share by the real clipboard and over plain HTTP, a hint while offline, and a rival's note before the browser allows sound.
- Shortcuts with nothing focused, with Caps Lock, on the number pad and behind a dialog. They go by the character, so M did nothing on a Russian layout.
- Thirty quick rounds of Listen and Stop. Memory leveled off near 700 MB and was given back. With the processor slowed six times, Look back took 1.3 seconds, and beginning a finished round held the page for two.
