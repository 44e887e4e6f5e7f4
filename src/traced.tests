import ./samples { Small }

data Recorded { start: Int, end: Int }

type Call = record(start: Small, extra: Small) | look_up(position: Small)

test "a lookup finds the recorded range that reaches furthest" (calls: List<Call>) {
  var traced = Traced(), ranges = List<Recorded>()
  for call in calls {
    match call {
      :record(start, extra) => {
        // Each range gets its own hundred bytes of output, so an answer says where it came from.
        traced.record(start, start + 1 + extra, 100 * ranges.size)
        ranges.push(Recorded { start, end: start + 1 + extra })
      }
      :look_up(position) => check_lookup(edit traced, ranges, position)
    }
  }

  for position in 0..50 { check_lookup(edit traced, ranges, position) }
}

fn check_lookup(edit traced: Traced, ranges: [Recorded], position: Size) {
  covering = ranges.filter(range => range.start <= position < range.end)
  match traced.look_up(position) {
    :found(end, output_position) => {
      found = ranges[output_position / 100]
      expect found.start + output_position % 100 == position and end == found.end
      expect covering.map(range => range.end).max() == end
    }
    :fresh(end) => {
      expect covering.is_empty()
      later_starts = ranges.map(range => range.start).filter(start => start > position)
      expect end == (later_starts.min() else Size.largest())
    }
  }
}
