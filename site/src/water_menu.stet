// Names the game's water, and offers the others on a person's turn. It's a menu, so that the arrow
// keys can pass over a water without choosing it, which might lose the game.
import icons { Icon }
import widgets/menus { Menu, RadioItem }
import ./playing
import ./round { Water }
import ./session
import ./wording

pub view WaterMenu() {
  <div class="on-water">
    if session.can_move {
      <Menu
        class="small"
        aria-label="Water: {session.water.label}"
        popup_label="Change the water"
        popup_class="waters"
      >
        view label() {
          <span class="name">{session.water.label}</span>
          <Icon name={icons.chevron_down}/>
        }
        for water in Water.all {
          <RadioItem
            aria-label={water.label}
            aria-description={wording.describe_water(water)}
            checked={water == session.water}
            on.click={playing.change_water(water)}
          >
            <span class="choice">
              {water.label}
              <small>{wording.describe_water(water)}</small>
            </span>
          </RadioItem>
        }
      </Menu>
    } else {
      <span class="sr-only">"Water: "</span>
      <span class="name">{session.water.label}</span>
    }
  </div>
}
