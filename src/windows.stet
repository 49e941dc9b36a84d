// Windows of time, and the stretches that they cut a festival into.
import ./times { Second }

// A window holds the second `start`, and stops as the second `end` begins.
pub data Window { start: Second, end: Second } where start < end

pub fn Window.has(self, second: Second) -> Bool { @start <= second < @end }

// Returns the seconds that are in both windows.
pub fn Window.overlap(self, other: Window) -> Window? {
  claim every second: Second {
    (result is some(both) and both.has(second)) == (@has(second) and other.has(second))
  }

  start = max(@start, other.start)
  end = min(@end, other.end)
  if start < end { Window { start, end } } else { none }
}

// The span runs from the windows' first start to their last end.
pub spec fn is_span_of(span: Window, windows: [Window]) -> Bool {
  (every window in windows { span.start <= window.start and window.end <= span.end })
    and (any window in windows { window.start == span.start })
    and (any window in windows { window.end == span.end })
}

// Returns the shortest window that holds all of these, or none if there are none.
pub fn span_of(windows: [Window]) -> Window? {
  claim (result is none) == windows.is_empty()
  claim if result is some(span) { is_span_of(span, windows) }

  var span = try windows.first()
  for window in windows {
    span = Window { start: min(span.start, window.start), end: max(span.end, window.end) }
  }

  span
}

pub spec fn is_within(second: Int, windows: [Window]) -> Bool {
  any window in windows { window.start <= second < window.end }
}

// The windows are in order, with at least a second between each and the next.
pub spec fn are_apart(windows: [Window]) -> Bool {
  every i in 1..windows.size { windows[i - 1].end < windows[i].start }
}

// Returns the same seconds in order, with the windows that touch or overlap joined into one.
pub fn joined(windows: [Window]) -> List<Window> {
  claim are_apart(result)
  claim every second: Int { is_within(second, result) == is_within(second, windows) }

  by_start = windows.sorted_by(each => each.start)
  var found = List<Window>()
  for done, window in by_start {
    invariant if found.last() is some(last) { done > 0 and last.start <= by_start[done - 1].start }
    invariant every second: Int {
      is_within(second, found) == is_within(second, by_start[..done])
    }

    if edit found.last() is some(last) and window.start <= last.end {
      last = Window { start: last.start, end: max(last.end, window.end) }
    } else {
      found.push(window)
    }
  }

  found
}

// No window opens or closes during the stretch, so its first second stands for all the others.
pub spec fn is_steady(stretch: Window, windows: [Window]) -> Bool {
  every window in windows {
    every second in stretch.start..stretch.end { window.has(second) == window.has(stretch.start) }
  }
}

// Cuts the span wherever a window opens or closes.
pub fn stretches(span: Window, windows: [Window]) -> List<Window> {
  // Every second of the span is in exactly one stretch.
  claim result.size > 0
    and result[0].start == span.start
    and result[result.size - 1].end == span.end
  claim every i in 1..result.size { result[i - 1].end == result[i].start }
  claim every stretch in result { is_steady(stretch, windows) }

  var found = List<Window>(), start = span.start
  while start < span.end {
    stretch = first_stretch(Window { start, end: span.end }, windows)
    found.push(stretch)
    start = stretch.end
  }

  found
}

fn first_stretch(span: Window, windows: [Window]) -> Window {
  claim result.start == span.start and result.end <= span.end
  claim is_steady(result, windows)

  var end = span.end
  for window in windows {
    if window.start > span.start { end = min(end, window.start) }
    if window.end > span.start { end = min(end, window.end) }
  }

  Window { start: span.start, end }
}
