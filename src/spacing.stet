// How a map's plots are divided and its rows indented. A blank may stand for a plot that wasn't
// observed, so closing it up could link plots that aren't neighbors.
import ./map_format {
  are_successive, has_writing, indent_of, is_divided_by, is_evenly_spaced, is_written, lies_between,
}

part proofs/spacing

pub type Divider = nothing | space | tab

fn is_mark(byte: u8) -> Bool { byte is not ' ' | '\t' }

// Returns whether this divider, and no other, comes between each plot on the line and the next.
fn Divider.divides(self, line: [u8]) -> Bool {
  claim result == is_divided_by(line, self)

  var previous: Int? = none
  for at, byte in line {
    invariant every later in (previous else -1) + 1..at { not is_written(line, later) }

    if not is_mark(byte) { continue }
    if previous is some(left) {
      between = line[left + 1..at]
      fits = match self {
        :nothing => between.is_empty()
        :space => between is [' ']
        :tab => between.count(blank => blank == '\t') == 1
      }

      prove are_successive(line, left, at) and fits == lies_between(self, line, left, at)
      if not fits { return false }
    }

    previous = at
  }

  true
}

// Returns the index of the first line that's unevenly spaced, in itself or beside the rows above.
pub fn find_uneven(lines: [Str]) -> Int? {
  claim (result is none) == is_evenly_spaced(lines)
  claim if result is some(index) {
    0 <= index < lines.size
      and is_evenly_spaced(lines[..index])
      and not is_evenly_spaced(lines[..index + 1])
  }

  var dividers: List<Divider> = copy Divider.all, first_indent: Int? = none
  for index, line in lines {
    invariant not dividers.is_empty()
    invariant every divider: Divider {
      dividers.has(divider) == every above in lines[..index] { is_divided_by(above, divider) }
    }

    invariant (first_indent is not none) == any above in lines[..index] { has_writing(above) }
    invariant every above in lines[..index] {
      if has_writing(above) { first_indent == indent_of(above) }
    }

    if not line.bytes.any(is_mark) { continue }
    indent = line.bytes.find_where(byte => byte != ' ') else line.size
    if first_indent is none { first_indent = indent }
    dividers.retain(divider => divider.divides(line))
    if dividers.is_empty() or first_indent != indent { return index }
  }

  none
}
