import ./samples { Small }

test "a lookup finds the recorded range that reaches furthest" (ranges: List<(Small, Small)>) {
  // Each range gets its own hundred bytes of output, so an answer says which range it came from.
  var traced = Traced()
  for index, (start, extra) in ranges { traced.record(start, start + 1 + extra, 100 * index) }

  for position in 0..50 {
    covering = ranges.filter(((start, extra)) => start <= position <= start + extra)
    match traced.look_up(position) {
      :found(end, output_position) => {
        (start, extra) = ranges[output_position / 100]
        expect start + output_position % 100 == position and end == start + 1 + extra
        expect covering.map(range => range.0 + 1 + range.1).max() == end
      }
      :fresh(end) => {
        expect covering.is_empty()
        later_starts = ranges.map(range => range.0).filter(start => start > position)
        expect end == (later_starts.min() else Size.largest())
      }
    }
  }
}
