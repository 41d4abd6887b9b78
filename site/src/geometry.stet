// Where things are in the picture of the ring, which is 100 units square.
import math { tau }
import ./round { Beat, beat_count }

pub data Point { x: F64, y: F64 }

pub const lily_radius = 39.6

// Beat 0 is at the top, and the rest follow clockwise.
pub fn point_at(beat: Beat, radius: F64) -> Point {
  angle = tau * F64(beat) / F64(beat_count)
  Point { x: 50.0 + radius * angle.sin(), y: 50.0 - radius * angle.cos() }
}

expect point_at(0, 40.0) == Point { x: 50.0, y: 10.0 }
expect point_at(4, 40.0) == Point { x: 90.0, y: 50.0 }
