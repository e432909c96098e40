// A surveyed field: its plots, with any zones and skipped rows.

pub const max_width = 8

pub table Plot | mark: Char {
  healthy      | '.'
  stressed     | '#'
  unobserved   | '?'
}

pub type Width = Int where 1 <= it <= max_width

// Zones 1 to 26 have the letters A to Z. Without a zone map, all the plots share `no_zone`.
pub type Zone = Int where 0 <= it < zone_count

pub const zone_count = 27
pub const no_zone: Zone = 0

// `list` names the skipped rows as it was written, and `kept` has the other rows' numbers on the
// map.
pub data Skipped { list: Text, kept: List<Size> } where kept.is_sorted()

// Skipped rows are in neither `rows` nor `zones`.
pub data Field {
  width: Width,
  rows: List<List<Plot>>,
  zones: List<List<Zone>>? = none,
  skipped: Skipped? = none,
}
  where every row in rows { row.size == width },
    if zones is some(zoned) {
      zoned.size == rows.size and every row in zoned { row.size == width }
    },
    if skipped is some(some_rows) { some_rows.kept.size == rows.size }

// Returns the number that a row has on the whole map, counted from 1.
pub fn Field.row_number_at(self, row: Size) -> Size {
  require row < @rows.size
  claim result == @row_number(row)

  if @skipped is some(skipped) { skipped.kept[row] } else { row + 1 }
}

pub spec fn Field.row_number(self, row: Int) -> Int {
  if @skipped is some(skipped) and 0 <= row < @rows.size { skipped.kept[row] } else { row + 1 }
}

// Skipped rows lie between this row and the one before it, so their plots aren't neighbors.
pub fn Field.follows_skipped_rows(self, row: Size) -> Bool {
  require row < @rows.size
  claim result == @has_skipped_above(row)

  row > 0 and @row_number_at(row) != @row_number_at(row - 1) + 1
}

pub spec fn Field.has_skipped_above(self, row: Int) -> Bool {
  0 < row < @rows.size and @row_number(row) != @row_number(row - 1) + 1
}

// Returns how many of the field's plots are of this kind.
pub fn Field.count(self, kind: Plot) -> Int {
  claim result == @count_in_field(kind)

  @rows.sum(row => row.count(plot => plot == kind))
}

pub spec fn Field.count_in_field(self, kind: Plot) -> Int { @rows.sum(row => row.count_of(kind)) }

pub fn Field.zone_at(self, row: Size, column: Size) -> Zone {
  require row < @rows.size, column < @width
  claim result == @zone_of(row, column)

  if @zones is some(zoned) { zoned[row][column] } else { no_zone }
}

pub spec fn Field.zone_of(self, row: Int, column: Int) -> Int {
  if @zones is some(zoned) and 0 <= row < @rows.size and 0 <= column < @width {
    zoned[row][column]
  } else {
    no_zone
  }
}

// Returns how many of each zone's plots are of this kind.
pub fn Field.count_by_zone(self, kind: Plot) -> List<Size> {
  claim result == @by_zone(kind)

  var counts = List.filled(zone_count, Size(0))
  for row, plots in @rows {
    invariant counts.size == zone_count and every zone in 0..zone_count {
      counts[zone] == range_list(0, row).sum(above => @count_in_row(above, zone, kind))
    }

    for column, plot in plots {
      invariant counts.size == zone_count and every zone in 0..zone_count {
        counts[zone]
          == range_list(0, row).sum(above => @count_in_row(above, zone, kind))
            + range_list(0, column).count(left => @has_at(row, left, zone, kind))
      }

      if plot == kind { counts[@zone_at(row, column)] += 1 }
    }
  }

  counts
}

pub spec fn Field.has_at(self, row: Int, column: Int, zone: Int, kind: Plot) -> Bool {
  0 <= row < @rows.size
    and 0 <= column < @width
    and @rows[row][column] == kind
    and @zone_of(row, column) == zone
}

pub spec fn Field.count_in_row(self, row: Int, zone: Int, kind: Plot) -> Int {
  range_list(0, @width).count(column => @has_at(row, column, zone, kind))
}

pub spec fn Field.count_in_zone(self, zone: Int, kind: Plot) -> Int {
  range_list(0, @rows.size).sum(row => @count_in_row(row, zone, kind))
}

pub spec fn Field.by_zone(self, kind: Plot) -> [Int] {
  range_list(0, zone_count).map(zone => @count_in_zone(zone, kind))
}

pub spec fn Field.observed_by_zone(self) -> [Int] {
  range_list(0, zone_count)
    .map(zone => @count_in_zone(zone, :healthy) + @count_in_zone(zone, :stressed))
}

pub spec fn Field.is_stressed(self, row: Int, column: Int) -> Bool {
  0 <= row < @rows.size and 0 <= column < @width and @rows[row][column] == :stressed
}

pub spec fn Field.is_healthy(self, row: Int, column: Int) -> Bool {
  0 <= row < @rows.size and 0 <= column < @width and @rows[row][column] == :healthy
}
