// A slow model for the tests, which tries every placement on the grid itself. It's written from the
// spec, and shares only types with the program.
import ./field { Field, Plot, Width }
import ./strip { Direction }

// Few enough plots that every placement can be tried.
pub data SmallField { width: Width, plots: [Plot; 12], height: u8 }

pub fn SmallField.field(self) -> Field {
  height = 1 + Int(@height) % (12 / @width)
  rows = List.filled_by(height, row => copy @plots[row * @width..(row + 1) * @width])
  Field { width: @width, rows }
}

// Returns the row and column of each plot that passes the test.
pub fn positions(field: Field, passes: fn(Plot) -> Bool) -> List<(Int, Int)> {
  var found = List<(Int, Int)>()
  for row, plots in field.rows {
    for column, plot in plots {
      if passes(plot) { found.push((row, column)) }
    }
  }

  found
}

pub fn pairs_among(chosen: [(Int, Int)], direction: Direction) -> Int {
  chosen.count(((row, column)) => match direction {
    :along => chosen.has((row, column + 1))
    :across => chosen.has((row + 1, column))
  })
}

// Returns the number of pairs in each placement of as many stressed plots as the field has.
pub fn pairs_of_each_placement(field: Field, direction: Direction) -> List<Int> {
  observed = positions(field, plot => plot != :unobserved)
  stressed = positions(field, plot => plot == :stressed).size
  var found = List<Int>()
  for subset in 0..1 << observed.size {
    var chosen = List<(Int, Int)>()
    for bit, position in observed {
      if ((subset >> bit) & 1) == 1 { chosen.push(position) }
    }

    if chosen.size == stressed { found.push(pairs_among(chosen, direction)) }
  }

  found
}
