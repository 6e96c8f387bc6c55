// When a script's faults and outages are in force. A script can have very many, so what's here
// answers for any tick without looking through them all.
import ./message { Ticks }

// The ticks from `from` up to, but not including, `until`. With no `until`, it never ends.
pub data Window { from: u32 = 0, until: u32? = none }

pub fn Window.has(self, tick: Ticks) -> Bool {
  @from <= tick and not (@until is some(until) and until <= tick)
}

pub fn Window.last_change(self) -> Ticks { @until else @from }

// The ticks at which any of some windows opens or closes. They divide time into stretches, which
// are numbered from 0, and in which nothing changes.
pub type Changes { ticks: List<Ticks> }

pub fn Changes.new(windows: [Window]) -> Changes {
  var ticks = windows.map(window => Int(window.from))
  ticks.append(windows.filter_map(window => window.until.map(until => Int(until))))
  ticks.sort()
  ticks.dedup()
  Changes { ticks }
}

pub fn Changes.first_after(self, tick: Ticks) -> Ticks? { @ticks.get(@stretch(tick)) }

fn Changes.stretch_count(self) -> Int { @ticks.size + 1 }

fn Changes.stretch(self, tick: Ticks) -> Int { @ticks.partition_point(change => change <= tick) }

// The window's first stretch, and the one after its last.
fn Changes.span(self, window: Window) -> (Int, Int) {
  end = if window.until is some(until) { @stretch(until) } else { @stretch_count() }
  (@stretch(window.from), end)
}

// Finds which of some lines are in force at a tick, in the script's order. It's a segment tree:
// node n covers nodes 2n and 2n + 1, and the last half of the nodes are the stretches.
pub type Timetable {
  changes: Changes,
  nodes: List<List<Int>>,  // Each line is in the fewest nodes that just cover its window.
}

// The lines are positions in `windows`, in order.
pub fn Timetable.new(windows: [Window], lines: [Int]) -> Timetable {
  changes = Changes(lines.map(line => windows[line]))
  leaves = changes.stretch_count()
  var nodes = List.filled(2 * leaves, List<Int>())
  for line in lines {
    (first, end) = changes.span(windows[line])
    var low = leaves + first, high = leaves + end
    while low < high {
      if low % 2 == 1 { nodes[low].push(line) }
      if high % 2 == 1 { nodes[high - 1].push(line) }
      (low, high) = ((low + 1) / 2, high / 2)
    }
  }

  Timetable { changes, nodes }
}

// The first line that's in force at this tick, from `first_line` on.
pub fn Timetable.first(self, tick: Ticks, first_line: Int = 0) -> Int? {
  var node = @changes.stretch_count() + @changes.stretch(tick), found: Int? = none
  while node > 0 {
    lines = @nodes[node]
    if lines.get(lines.partition_point(line => line < first_line)) is some(line) {
      found = min(line, found else line)
    }

    node /= 2
  }

  found
}

// Adds up amounts that each count during a window.
pub type Total { changes: Changes, by_stretch: List<Int> }

pub fn Total.new(parts: [(Window, u32)]) -> Total {
  changes = Changes(parts.map(part => part.0))
  var by_stretch = List.filled(changes.stretch_count() + 1, 0)
  for (window, amount) in parts {
    (first, end) = changes.span(window)
    by_stretch[first] += amount
    by_stretch[end] -= amount
  }

  for stretch in 1..by_stretch.size { by_stretch[stretch] += by_stretch[stretch - 1] }
  Total { changes, by_stretch }
}

pub fn Total.at(self, tick: Ticks) -> Int { @by_stretch[@changes.stretch(tick)] }

// Some windows, with those that touch or overlap made into one.
pub type Union { windows: List<Window> }
  claim are_apart(@windows)

pub fn Union.new(windows: [Window]) -> Union {
  claim every tick: Int { result.has(tick) == covers(windows, tick) }

  var sorted = copy windows, joined = List<Window>()
  sorted.sort_by_int(window => window.from)
  for at, window in sorted {
    invariant every earlier in joined {
      every later in sorted[at..] { earlier.from <= later.from }
    }

    invariant every tick: Int { covers(joined, tick) == covers(sorted[..at], tick) }

    if joined.last() is some(last) and not (last.until is some(end) and end < window.from) {
      until = if last.until is some(a) and window.until is some(b) { max(a, b) } else { none }
      joined[joined.size - 1] = Window { from: last.from, until }
    } else {
      joined.push(window)
    }
  }

  Union { windows: joined }
}

// Returns the whole of the window that has this tick, if any.
pub fn Union.window_at(self, tick: Ticks) -> Window? {
  claim (result is not none) == @has(tick)

  latest = try @windows.get(@windows.partition_point(window => window.from <= tick) - 1)
  if latest.has(tick) { latest } else { none }
}

pub spec fn Union.has(self, tick: Ticks) -> Bool { covers(@windows, tick) }

spec fn covers(windows: [Window], tick: Ticks) -> Bool {
  any window in windows { window.has(tick) }
}

// True if each window opens and closes before any later one opens.
spec fn are_apart(windows: [Window]) -> Bool {
  every later in 0..windows.size {
    every earlier in 0..later {
      windows[earlier].from <= windows[later].from
        and windows[earlier].until is some(until)
        and until < windows[later].from
    }
  }
}
