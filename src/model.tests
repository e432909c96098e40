// A slow model for the tests, which tries every placement on the grid itself. It's written from the
// spec, and shares only types with the program.
import ./field { Field, Plot, Width }
import ./row_list { RowList }
import ./strip { Direction }

// Few enough plots that every placement can be tried.
pub data SmallField { width: Width, plots: [Plot; 12], height: u8 }

pub fn SmallField.field(self) -> Field {
  height = 1 + Int(@height) % (12 / @width)
  rows = List.filled_by(height, row => copy @plots[row * @width..(row + 1) * @width])
  Field { width: @width, rows }
}

// The letters that a small field's zone map is drawn from.
pub data SmallZones { letters: [u8; 12], variety: u8 }

// Returns a zone map that fits the field. It has up to five letters, and ? for some unobserved
// plots.
pub fn SmallZones.map_for(self, field: Field) -> Text {
  var map = ""
  for row, plots in field.rows {
    for column, plot in plots {
      drawn = Int(@letters[row * field.width + column])
      letter = "ZACMB"[drawn % (1 + @variety % 5)]
      map.push_char(if plot == :unobserved and drawn % 7 < 3 { '?' } else { Char(letter) })
    }

    map.push('\n')
  }

  map
}

// The rows to skip in a small field.
pub data SmallSkips { is_skipped: [Bool; 12] }

// Returns a list of some of the field's rows, or none if it would have no rows or all of them.
pub fn SmallSkips.list_for(self, field: Field) -> RowList? {
  rows = List.filled_by(field.rows.size, row => row).filter(row => @is_skipped[row])
  if rows.size == field.rows.size { return none }
  RowList.read(rows.map(row => "{row + 1}").join(","))
}

// Returns the whole field, with no plot observed in the skipped rows. The other plots stay in their
// places, so it has the pairs and the placements that skipping those rows should leave.
pub fn SmallSkips.blanked(self, field: Field) -> Field {
  rows = List.filled_by(field.rows.size, row => {
    field.rows[row].map(plot => if @is_skipped[row] { Plot.unobserved } else { plot })
  })

  Field { ..field, rows }
}

// Returns the row and column of each plot that passes the test.
pub fn positions(field: Field, passes: fn(Plot) -> Bool) -> List<(Int, Int)> {
  var found = List<(Int, Int)>()
  for row, plots in field.rows {
    for column, plot in plots {
      if passes(plot) { found.push((row, column)) }
    }
  }

  found
}

pub fn pairs_among(chosen: [(Int, Int)], direction: Direction) -> Int {
  chosen.count(((row, column)) => match direction {
    :along => chosen.has((row, column + 1))
    :across => chosen.has((row + 1, column))
  })
}

// Returns the zones of these plots, in order. Without a zone map, they're all the same.
fn zones_among(field: Field, chosen: [(Int, Int)]) -> List<Int> {
  chosen
    .map(((row, column)) => if field.zones is some(zones) { Int(zones[row][column]) } else { 0 })
    .sorted()
}

// Returns the number of pairs in each placement that has as many stressed plots in each zone as the
// field has.
pub fn pairs_of_each_placement(field: Field, direction: Direction) -> List<Int> {
  observed = positions(field, plot => plot != :unobserved)
  stressed = zones_among(field, positions(field, plot => plot == :stressed))
  var found = List<Int>()
  for subset in 0..1 << observed.size {
    var chosen = List<(Int, Int)>()
    for bit, position in observed {
      if ((subset >> bit) & 1) == 1 { chosen.push(position) }
    }

    if chosen.size == stressed.size and zones_among(field, chosen) == stressed {
      found.push(pairs_among(chosen, direction))
    }
  }

  found
}
