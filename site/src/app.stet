import icons { Icon }
import ./chart_view { Chart }
import ./commentary { Commentary }
import ./concert
import ./hand { Hand }
import ./new_game { NewGame }
import ./parts { Parts }
import ./ring { Ring }
import ./scenery { Scenery }
import ./speaker { BrowserSpeaker, Speaker }

with Speaker = BrowserSpeaker {}

view Page() {
  <div class="lake dark">
    <Scenery is_celebrating={concert.is_finale}/>
    <header>
      <hgroup>
        <h1>"A Round Across the Lake"</h1>
        <p>"One song, three voices. The last to add a note wins."</p>
      </hgroup>
      <Toolbar/>
    </header>
    <main>
      <div class="players">
        <Hand side={:sun}/>
        <Hand side={:moon}/>
        <Commentary/>
        <Parts/>
      </div>
      <div class="board"><Ring/></div>
      <aside aria-label="The chart"><Chart/></aside>
    </main>
  </div>
}

view Toolbar() {
  var is_setting_up = false

  if @is_setting_up { <NewGame on.close={@is_setting_up = false}/> }
  <div class="toolbar">
    <button class="ghost" aria-label="New game" on.click={@is_setting_up = true}>
      <Icon name={icons.sailboat}/>
      <span class="wide-only">"New game"</span>
    </button>
    <button
      class="ghost icon"
      aria-label={if concert.is_muted { "Unmute" } else { "Mute" }}
      on.click={concert.toggle_mute()}
    >
      <Icon name={if concert.is_muted { icons.volume_x } else { icons.volume_2 }}/>
    </button>
  </div>
}
