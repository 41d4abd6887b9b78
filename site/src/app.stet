import ./chart_view { Chart }
import ./commentary { Commentary }
import ./hand { Hand }
import ./ring { Ring }
import ./scenery { Scenery }

view Page() {
  <div class="lake dark">
    <Scenery/>
    <header>
      <hgroup>
        <h1>"A Round Across the Lake"</h1>
        <p>"One song, three voices. The last to add a note wins."</p>
      </hgroup>
    </header>
    <main>
      <div class="players">
        <Hand side={:sun}/>
        <Hand side={:moon}/>
        <Commentary/>
      </div>
      <div class="board"><Ring/></div>
      <aside aria-label="The chart"><Chart/></aside>
    </main>
  </div>
}
