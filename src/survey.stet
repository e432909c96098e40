// Reads the map of a survey as a field.
import ./field { Field, Plot }
import ./grid
import ./map_format { is_first_fault, is_well_formed, plot_of_mark, plots_on }

fn plot_marked(mark: Char) -> Plot {
  claim result == plot_of_mark(mark)

  Plot.all.first_where(plot => plot.mark == mark) else panic("the grid has only a survey's marks")
}

pub fn parse(map: Str) -> Field {
  claim succeeds == is_well_formed(map.lines(), :survey)
  claim if succeeds {
    result.rows == plots_on(map.lines()) and result.zones is none and result.skipped is none
  }

  claim if fails error { is_first_fault(error, map.lines(), :survey) }

  marks = grid.parse(map, :survey)
  Field { width: marks.width, rows: marks.rows.map(row => row.map(mark => plot_marked(mark))) }
}
