/* A press may replace a row of buttons, or move it up or down. So every row has the same five
   columns, and no press leaves another button that changes a game in the column that was pressed.
   A label wraps, and the row never does. layouts.css puts the row above or below the words.

     playing       Hint       -           Undo   -              Last game
     finished      Look back  Play again  Undo   Share          Last game
     shared round  Look back  Hear it     -      Play your own  -
     looking back  Done       Earlier     Later  Try from here  Last game */
.button-row {
  container-type: inline-size;
  display: grid;
  grid-template-columns: 8fr 9fr 8fr 11fr 8fr;
  align-items: start;
  gap: 0.25rem;
  max-width: 34rem;
}

.button-row > button {
  grid-row: 1;
  min-width: 0;
  height: auto;
  padding: 0 0.1rem;
  font-size: min(0.8125rem, 5.2cqi);
  line-height: 1;
  white-space: normal;
  overflow-wrap: anywhere;
}

.hint, .look-back, .done { grid-column: 1; }
.play-again, .hear-it, .earlier { grid-column: 2; }
.undo, .later { grid-column: 3; }
.share, .try-from-here { grid-column: 4; }
.last-game { grid-column: 5; }

/* It's three columns wide, and its middle is in the fourth. */
.play-your-own { grid-column: 3 / -1; }
