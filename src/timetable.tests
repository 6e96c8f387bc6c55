// With so few ticks, windows often overlap, touch or are the same.
type Tick = Int where 0 <= it <= 12
data Line { from: Tick, length: Tick?, amount: u32, is_chosen: Bool }

fn Line.window(self) -> Window {
  Window { from: u32(@from), until: @length.map(length => u32(@from + length + 1)) }
}

test "a timetable finds the lines that are in force, in order" (lines: List<Line>) {
  chosen = List.filled_by(lines.size, line => line).filter(line => lines[line].is_chosen)
  timetable = Timetable(lines.map(line => line.window()), chosen)
  for tick in 0..28 {
    in_force = chosen.filter(line => lines[line].window().has(tick))
    for first in 0..=lines.size {
      expect timetable.first(tick, first) == in_force.first_where(line => line >= first)
    }
  }
}

test "a total adds up the amounts that are in force" (lines: List<Line>) {
  total = Total(lines.map(line => (line.window(), line.amount)))
  for tick in 0..28 {
    expect total.at(tick)
      == lines.filter(line => line.window().has(tick)).sum(line => Int(line.amount))
  }
}

test "a union's window lasts until no window is open" (lines: List<Line>) {
  windows = lines.map(line => line.window())
  union = Union(windows)
  closed =
    List.filled_by(28, tick => u32(tick)).filter(tick => not windows.any(open => open.has(tick)))
  for tick in 0..27 {
    if union.window_at(tick) is some(window) {
      expect not closed.has(u32(tick)) and window.until == closed.first_where(later => later > tick)
    } else {
      expect closed.has(u32(tick))
    }
  }
}

test "the next change is the first tick at which a window opens or closes" (lines: List<Line>) {
  windows = lines.map(line => line.window())
  changes = Changes(windows)
  ticks = List
    .filled_by(28, tick => tick)
    .filter(tick => windows.any(window => window.has(tick) != window.has(tick - 1)))
  for tick in 0..28 {
    expect changes.first_after(tick) == ticks.first_where(later => later > tick)
  }
}
