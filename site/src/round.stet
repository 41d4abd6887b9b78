// The ring of beats, and the three voices that follow each other around it. Time is counted in
// ticks, and each voice moves on by one beat at each tick.

pub const beat_count = 16

// Beats are counted from 0 here, and from 1 on the page.
pub type Beat = Int where 0 <= it < beat_count

pub fn wrap(position: Int) -> Beat { position.floor_mod(beat_count) }

pub fn are_neighbors(a: Beat, b: Beat) -> Bool {
  claim result == (b == (a + 1) % 16 or a == (b + 1) % 16)

  gap = (a - b).abs()
  gap == 1 or gap == beat_count - 1
}

pub table Voice | number: Int {
  first         | 1
  second        | 2
  third         | 3
}

// A water spaces the voices, by the ticks at which the second and third come in. The third is
// always half a ring behind. Otherwise the second player could win by mirroring each move on the
// far side of the ring.
pub table Water | label: Str | second: Int | third: Int {
  calm          | "Calm"     | 4           | 8
  breezy        | "Breezy"   | 2           | 8
  choppy        | "Choppy"   | 3           | 8
}

pub fn Water.entry(self, voice: Voice) -> Beat {
  match voice {
    :first => 0
    :second => @second
    :third => @third
  }
}

// On any water, the voices come in one after another.
claim every water: Water {
  water.entry(:first) == 0 and 0 < water.entry(:second) < water.entry(:third)
}

// Where a voice is at a tick, if it's singing then.
pub fn Water.beat_at(self, voice: Voice, tick: Int) -> Beat {
  claim (tick - @entry(voice) - result) % 16 == 0

  wrap(tick - @entry(voice))
}

// Whether one voice is ever on `a` while another is on `b`.
pub fn Water.sound_together(self, a: Beat, b: Beat) -> Bool {
  claim result == any one: Voice {
    any other: Voice { one != other and @beat_at(other, a + @entry(one)) == b }
  }

  gap = min((a - b).abs(), beat_count - (a - b).abs())
  gap == @second or gap == @third or gap == @third - @second
}

pub fn Water.partners(self, beat: Beat) -> List<Beat> {
  all_beats().filter(other => @sound_together(beat, other))
}

// Two voices that are on `a` and `b` at the same tick, in that order.
pub fn Water.voices_on(self, a: Beat, b: Beat) -> (Voice, Voice)? {
  claim (result is not none) == @sound_together(a, b)
  claim if result is some((one, other)) { @beat_at(other, a + @entry(one)) == b }

  for one in Voice.all {
    for other in Voice.all {
      if one != other and @beat_at(other, a + @entry(one)) == b { return (one, other) }
    }
  }

  none
}

pub fn all_beats() -> List<Beat> { List.filled_by(beat_count, wrap) }
