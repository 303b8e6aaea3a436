// Finds room for new words among those that are already on the cloth.
import ./camera { View }
import ./point { Point }

pub data Area { left: F64, top: F64, right: F64, bottom: F64 }

pub type Direction = up | down

const spacing = 1.0

fn Area.moved(self, by: Point) -> Area {
  Area { left: @left + by.x, top: @top + by.y, right: @right + by.x, bottom: @bottom + by.y }
}

fn Area.overlaps(self, other: Area) -> Bool {
  @left < other.right and other.left < @right and @top < other.bottom and other.top < @bottom
}

fn Area.is_in(self, view: View) -> Bool {
  view.corner.x <= @left
    and @right <= view.far_corner.x
    and view.corner.y <= @top
    and @bottom <= view.far_corner.y
}

// The shortest move that takes an area clear of all that are taken, and leaves it in view if any
// does. It may go to either side, but up or down only in the one direction.
pub fn shortest_move(wanted: Area, direction: Direction, taken: [Area], view: View) -> Point {
  var sideways: List<F64> = [0.0], upright: List<F64> = [0.0]
  for other in taken {
    sideways += [other.left - wanted.right - spacing, other.right - wanted.left + spacing]
    upright.push(match direction {
      :up => other.top - wanted.bottom - spacing
      :down => other.bottom - wanted.top + spacing
    })
  }

  upright.retain(y => if direction == :up { y <= 0.0 } else { y >= 0.0 })
  moves = upright.flat_map(y => sideways.map(x => Point(x, y)))
  clear = moves.filter(move => not taken.any(other => wanted.moved(move).overlaps(other)))
  clear.min_by(move => (not wanted.moved(move).is_in(view), move.x.hypot(move.y)))
    else panic("there's always room beside the outermost area")
}
