import widgets/dialog { Dialog }
import widgets/shortcuts
import ./commands

pub view Help(on.close) {
  <Dialog aria-label="The rules" on.close={on.close()}>
    <h2 tabindex="-1" autofocus>"A round is a song that chases itself"</h2>
    <p>
      "Three boats sail round the ring, singing the same tune a few beats apart. "
      "So each note is also heard against others far across the water. The threads show which."
    </p>
    <ol>
      <li>
        <b>"Take turns adding a note. "</b>
        "Sun has do, mi and sol. Moon has re, fa and la. Use each as often as you like."
      </li>
      <li>
        <b>"Follow the petals. "</b>
        "A lily has one for each note that the chart still allows there. "
        "A wrong note costs nothing, and you'll hear why it was refused."
      </li>
      <li>
        <b>"Place the last note to win. "</b>
        "Knock off the other side's petals, and save the lilies that only you can use."
      </li>
    </ol>
    <p>
      <b>"Change the water "</b>
      "on your turn, by pressing its name beside Listen. The voices then follow at another distance. "
      "Your notes stay and it costs no turn, but the petals change, and you lose if you have none left. "
      "A water is refused if two of the notes would clash there."
    </p>
    <p>"Press any square of the chart to hear it."</p>
    <p>
      <b>"Look back "</b>
      "when a game is over, to find the note that lost it. Step with Earlier and Later, or press a note in the list. "
      "Each step says who can force a win, and stars the petals that keep it. "
      "A slip is a note that gave such a win away, and the last slip is the turning point. "
      "Try from here plays on from that step, and Done returns to the finished game."
    </p>
    <details>
      <summary>"Playing by keyboard"</summary>
      <p>"Tab to the ring, go round it with ← and →, and press Enter to place your note."</p>
      <p>"To change the water, Tab to its name, press Enter, and choose with ↑, ↓ and Enter."</p>
      <p>"To look back, Tab to its buttons and its list of notes, and press Enter."</p>
      <shortcuts.Sheet commands={commands.while_looking_back}/>
    </details>
    <footer><button class="primary" on.click={on.close()}>"To the lake"</button></footer>
  </Dialog>
}
