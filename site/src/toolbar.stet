import icons { Icon }
import widgets/tooltips { Tooltips }
import ./concert
import ./help { Help }
import ./new_game { NewGame }

pub view Toolbar() {
  var is_setting_up = false
  var is_reading_help = false
  live mute_label = if concert.is_muted { "Unmute" } else { "Mute" }

  <div class="toolbar">
    <button class="ghost" aria-label="New game" on.click={@is_setting_up = true}>
      <Icon name={icons.circle_plus}/>
      <span class="wide-only">"New game"</span>
    </button>
    <button class="ghost" aria-label="How to play" on.click={@is_reading_help = true}>
      <Icon name={icons.circle_question_mark}/>
      <span class="wide-only">"How to play"</span>
    </button>
    <button
      class="ghost"
      aria-label={@mute_label}
      data-tip={@mute_label}
      on.click={concert.toggle_mute()}
    >
      <Icon name={if concert.is_muted { icons.volume_x } else { icons.volume_2 }}/>
    </button>
  </div>
  <Tooltips/>
  if @is_setting_up { <NewGame on.close={@is_setting_up = false}/> }
  if @is_reading_help { <Help on.close={@is_reading_help = false}/> }
}
