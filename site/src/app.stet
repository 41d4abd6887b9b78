import widgets/toasts { ToastList }
import ./answers
import ./chart_view { Chart }
import ./commands
import ./commentary { Commentary }
import ./concert
import ./hand { Hand }
import ./keeping
import ./lookback
import ./lookback_view { NoteList, Stepper }
import ./parts { Parts }
import ./remarks
import ./ring { Ring }
import ./scenery { Scenery }
import ./speaker { BrowserSpeaker, Speaker }
import ./toolbar { Toolbar }

with Speaker = BrowserSpeaker {}

// Every save of a game goes through the check that it isn't replacing a newer one.
claim never uses Storage.set except [keeping.save, answers.ask_others_to_wait]

// Nothing is refused or hinted unless the tab has looked for a newer save, and found none.
claim before remarks.make(_) { keeping.catch_up() returned false }

// How far down the page was scrolled at the latest press. It stays long enough for that, since a
// page that got shorter would scroll back, and slide something else under the pointer.
var scrolled = 0.0

// In a window of another size, that length would only leave empty water.
task forget_scrolling {
  loop {
    await Window.wait_for(["resize"])
    @scrolled = 0.0
  }
}

// `y` is measured from the top of the lake, which is the top of the page, and `client_y` from the
// top of the window. So they differ by how far the page is scrolled.
fn note_scrolling(press: PointerEvent) { @scrolled = press.y - press.client_y }

view Page() {
  <div
    class="lake dark"
    style.min-height="calc(100dvh + {@scrolled}px)"
    on.pointerdown={note_scrolling(event)}
    on.keydown={commands.press(event)}
  >
    <Scenery is_celebrating={concert.is_finale}/>
    <header>
      <hgroup>
        <h1>"A Round Across the Lake"</h1>
        <p>"One song, three voices. The last to add a note wins."</p>
      </hgroup>
      <Toolbar/>
    </header>
    <main>
      <div class="players">
        if lookback.look is some(look) { <Stepper look={look}/> }
        <Hand side={:sun}/>
        <Hand side={:moon}/>
        if lookback.look is some(look) { <NoteList look={look}/> } else { <Commentary/> }
        <Parts/>
      </div>
      <div class="board"><Ring/></div>
      <aside aria-label="The chart"><Chart/></aside>
    </main>
    <ToastList/>
  </div>
}
