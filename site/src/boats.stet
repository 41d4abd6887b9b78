// Each voice has a boat, which sails to the beat that it's singing.
import ./concert
import ./geometry { Point, point_at }
import ./round { Voice }
import ./session

const sailing_radius = 26.0

table mooring(voice: Voice) -> Point {
  :first  => Point { x: 40.5, y: 47.0 }
  :second => Point { x: 59.5, y: 47.0 }
  :third  => Point { x: 50.0, y: 56.0 }
}

pub view Boat(voice: Voice) {
  live beat = concert.beat_of(voice, session.water)
  live note = concert.sounding.first_where(tone => tone.voice == voice)?.note
  live place = @beat.map(it => point_at(it, sailing_radius)) else mooring(voice)

  <g
    class="boat {voice.name}"
    class.moored={@beat is none}
    style.translate="{@place.x.round_to(1)}px {@place.y.round_to(1)}px"
  >
    <ellipse class="wake" cy="3.9" rx="5.2" ry="0.9"/>
    <g class="rocking {@note?.side.name else "quiet"}">
      <path class="sail" d="M-1-5.2C2.4-3.4 4-1 4 1.5H-1z"/>
      <path class="sail" d="M-1.5-4V1.5H-4z"/>
      <path class="hull" d="M-4.8 1.9H5C4.3 3.3 3.4 4 2.4 4H-2.4C-3.4 4-4.2 3.3-4.8 1.9z"/>
      <text x="0.9" y="0.6">"{voice.number}"</text>
    </g>
  </g>
}
