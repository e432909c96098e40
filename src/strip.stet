// Lays a field out as one strip of plots for each direction, so that two plots are neighbors in
// that direction just when they're next to each other in the strip.
import ./field { Field, Plot }
import ./placements { pairs_in }

pub type Direction = along | across

fn column(field: Field, at: Int) -> List<Plot> {
  require 0 <= at < field.width

  field.rows.map(row => row[at])
}

// Puts an unobserved plot after each line, so that its end isn't linked to the next one's start.
fn joined(lines: [List<Plot>]) -> List<Plot> {
  var strip = List<Plot>()
  for line in lines {
    strip.extend(line)
    strip.push(:unobserved)
  }

  strip
}

pub fn of(field: Field, direction: Direction) -> List<Plot> {
  match direction {
    :along => joined(field.rows)
    :across => joined(List.filled_by(field.width, at => column(field, at)))
  }
}

// Returns how many times a stressed plot comes straight after another.
pub fn count_pairs(strip: [Plot]) -> Size {
  claim result == pairs_in(strip)

  var pairs = 0
  for at in 1..strip.size {
    if strip[at - 1] == :stressed and strip[at] == :stressed { pairs += 1 }
  }

  pairs
}
