// The lake at dusk, behind everything else.
import random

data Speck { x: F64, y: F64, size: F64 }

const stars = scatter(seed: 3, count: 110, top: 0.0, height: 130.0)
const pines = scatter(seed: 8, count: 190, top: 196.0, height: 4.0)
const fireflies = scatter(seed: 2, count: 60, top: 30.0, height: 70.0)
const wavelets = scatter(seed: 5, count: 70, top: 10.0, height: 780.0)

const far_hills =
  "M0 200V128l130-30 90 26 150-52 120 48 110-22 150 50 130 30 110 8 120-22 80 8 110-40"
    + " 70 18 120-56 90 34 80-20 140 44 130-62 150 54 120-28 210 40V200z"

const near_hills = "M0 200V160q170-40 360-8t400 30q240 22 520 6t400-34q220-20 400 6t320-10V200z"

fn scatter(seed: Int = 0, count: Size = 0, top: F64 = 0.0, height: F64 = 0.0) -> List<Speck> {
  var rng = random.new(seed), specks = List<Speck>()
  for _ in 0..count {
    specks.push(Speck {
      x: 2400.0 * rng.float(),
      y: top + height * rng.float(),
      size: 0.5 + rng.float(),
    })
  }

  specks
}

pub view Scenery(is_celebrating: Bool) {
  <div class="scenery" aria-hidden="true">
    <svg class="sky" viewBox="0 0 2400 200" preserveAspectRatio="xMidYMax slice">
      for i, star in stars key i {
        <circle class="star" cx={star.x} cy={star.y} r={star.size}/>
      }
      <circle class="setting-sun" cx="1010" cy="168" r="44"/>
      <path class="crescent" d="M1400 44a30 30 0 1 1-26 47 27 27 0 0 0 26-47z"/>
      <Shore/>
    </svg>
    <div class="water">
      <svg class="reflection" viewBox="0 0 2400 200" preserveAspectRatio="xMidYMax slice">
        <Shore/>
        <g class="sun"><Glitter x={1010.0}/></g>
        <g class="moon"><Glitter x={1404.0}/></g>
      </svg>
      <svg class="wavelets" viewBox="0 0 2400 800" preserveAspectRatio="xMidYMin slice">
        for i, wave in wavelets key i {
          <ellipse cx={wave.x} cy={wave.y} rx={wave.size * (30.0 + wave.y / 12.0)} ry="1"/>
        }
      </svg>
    </div>
    if is_celebrating { <Fireflies/> }
  </div>
}

view Fireflies() {
  for i, fly in fireflies key i {
    <span
      class="firefly {if i % 2 == 0 { "sun" } else { "moon" }}"
      style.left="{fly.x / 24.0}%"
      style.top="{fly.y}%"
      style.animation-duration="{4.0 + 4.0 * fly.size}s"
      style.animation-delay="{i * 90}ms"
    ></span>
  }
}

view Shore() {
  <path class="far-hills" d={far_hills}/>
  <path class="near-hills" d={near_hills}/>
  <path class="pines" d={pines.map(pine_outline).join(" ")}/>
}

fn pine_outline(pine: Speck) -> Text {
  // The trees are tallest at the sides, where the shore comes closest.
  height = pine.size * (6.0 + (pine.x - 1100.0).abs() / 36.0)
  "M{pine.x - height / 4.0} 200L{pine.x} {pine.y - height}L{pine.x + height / 4.0} 200z"
}

// The path of light that the sun or the moon lays on the water.
view Glitter(x: F64) {
  for row in 0..14 {
    <ellipse
      class="glint"
      cx={x + F64(row * 7 % 5 - 2) * 5.0}
      cy={194 - row * 14}
      rx={28 + row * 11 % 4 * 9}
      ry="2"
      opacity={0.6 - F64(row) * 0.042}
    />
  }
}
