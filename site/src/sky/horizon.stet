// The observer's own skyline, which trees and roofs raise above the true horizon.
import json { Json }
import ./earth { Frame }
import ./sphere { Vector }

pub const max_height = 80

pub type Height = Int where 0 <= it <= max_height, "A height is from 0 to 80 degrees."

// There's a height for each point of the compass, and the skyline runs straight between them.
pub data Horizon { heights: [Height; 8] }
Horizon is Json

pub fn Horizon.level(height: Height) -> Horizon { Horizon { heights: [height; 8] } }

pub fn Horizon.height_toward(self, azimuth: F64) -> F64 {
  point = (azimuth / 45.0).floor().to_int_clamped(0, 7)
  (before, after) = (F64(@heights[point]), F64(@heights[(point + 1) % 8]))
  before + (after - before) * (azimuth / 45.0 - F64(point))
}

// Whether a direction is above this skyline.
pub fn Horizon.is_up(self, direction: Vector, frame: Frame) -> Bool {
  altitude = frame.altitude(direction)
  altitude > 0.0 and altitude > @height_toward(frame.azimuth(direction))
}
