// Makes any stretch of a delta's target, without making what comes before it.
//
// An output copy from before the stretch is traced back to the pieces that made its bytes.
import ./delta { Delta }
import ./patch { repeat_pattern }
import ./reading { ReadError, read_source }

// Fills `bytes` with the target from `start` on. The source is read straight into them, so no read
// is longer than they are, and none is of a byte that they don't need.
pub fn fill<E>(
  delta: Delta,
  start: Size,
  edit bytes: [u8],
  reader: fn(Size, edit [u8]) -> Int fails E,
) fails ReadError<E> {
  require start + bytes.size <= delta.target_size

  var at: Size = 0, index: Size = 0
  while at < bytes.size {
    position = start + at
    index = delta.index_near(position, index)
    skipped = position - delta.start_of(index)
    var size = min(delta.end_of(index) - position, bytes.size - at)
    match delta.piece(index).part(skipped, size) {
      :source_copy(offset, _) => read_source(offset, edit bytes[at..at + size], reader)
      :run(byte, _) => bytes[at..at + size].fill(byte)
      :literal(added) => bytes[at..at + size].copy_from(added)
      :output_copy(distance, _) if distance <= at => {
        repeat_pattern(edit bytes[at - distance..at + size], distance)
      }
      :output_copy(distance, _) => {
        // The copy repeats the `distance` bytes before it, so one hop skips all of its periods.
        back = distance - skipped % distance
        size = min(size, min(back, distance - at))
        fill(delta, delta.start_of(index) - back, edit bytes[at..at + size], reader)
      }
    }

    at += size
  }
}
