// A stand-in for the caller's files, which records how they're used, and can be made to fail.
import ./delta { Piece }
import ./samples { every_byte, plain_apply }

pub data Unplugged { call: Size }

pub type Call =
  | read(offset: Size, size: Size)
  | read_partial(offset: Size, size: Size)
  | write(block: List<u8>)

// What goes wrong, and at which call. They're counted from 0. With `full_at`, a write keeps the
// bytes that fit in a file of that size, and fails if there are others.
pub type Fault = fails_at(Size) | short_at(Size) | full_at(size: Size)

pub data Device {
  source: List<u8>,
  // The file that the writer appends to.
  partial: List<u8> = [],
  fault: Fault? = none,
  calls: List<Call> = [],
}

// Two closures can't both edit a device, so a reader and a writer share one through a port.
pub port Files {
  read(offset: Size, edit bytes: [u8]) -> Int fails Unplugged
  read_partial(offset: Size, edit bytes: [u8]) -> Int fails Unplugged
  write(block: [u8]) fails Unplugged
}

// A read panics if it's empty or goes outside its file.
pub Device is Files {
  pub fn read(edit self, offset: Size, edit bytes: [u8]) -> Int fails Unplugged {
    count = @start_read(:read(offset, bytes.size), bytes.size)
    bytes[..count].copy_from(@source[offset..offset + count])
    count
  }

  pub fn read_partial(edit self, offset: Size, edit bytes: [u8]) -> Int fails Unplugged {
    count = @start_read(:read_partial(offset, bytes.size), bytes.size)
    bytes[..count].copy_from(@partial[offset..offset + count])
    count
  }

  pub fn write(edit self, block: [u8]) fails Unplugged {
    call = @calls.size
    @calls.push(:write(block))
    if @fault == :fails_at(call) { fail Unplugged { call } }
    @partial.extend(block)
    if @fault is some(:full_at(size)) and @partial.size > size {
      @partial.truncate(size)
      fail Unplugged { call }
    }
  }
}

// Records a read, and returns how many of its bytes to give.
fn Device.start_read(edit self, take kind: Call, size: Size) -> Size fails Unplugged {
  if size == 0 { panic("the read is empty") }
  call = @calls.size
  @calls.push(kind)
  if @fault == :fails_at(call) { fail Unplugged { call } }
  if @fault == :short_at(call) { size - 1 } else { size }
}

pub fn Device.longest_read(self) -> Size {
  sizes = @calls.map(call => match call {
    :read(_, size) | :read_partial(_, size) => size
    :write(_) => 0
  })

  sizes.max() else 0
}

// The blocks that the writer was given.
pub fn Device.blocks(self) -> List<List<u8>> {
  @calls.filter_map(call => if call is :write(block) { copy block } else { none })
}

pub fn Device.texts(self) -> List<Text> { @blocks().map(block => block.utf8_lossy()) }

// The offsets of the bytes that were read.
fn Device.bytes_read(self) -> Set<Int> {
  var offsets = Set<Int>()
  for call in @calls {
    if call is :read(offset, size) {
      for at in offset..offset + size { offsets.add(at) }
    }
  }

  offsets
}

// Where a stretch of a target starts, and its size. Both are fitted to the target.
pub type Place = (u16, u8)

// Checks that `make` gives stretches of the target, and reads just the source bytes that they have.
//
// Each source byte here is its own offset. So one ends up wherever the target would differ if all
// of the source did, and the target's byte there says which one it is.
pub fn check_stretches<E>(
  pieces: [Piece],
  source_size: Size,
  places: [Place],
  make: fn(edit Device, Size, Size) -> List<u8> fails E,
) {
  source = every_byte[..source_size]
  target = plain_apply(pieces, source)
  other_target = plain_apply(pieces, source.map(byte => ~byte))
  for (place, length) in places {
    start = Int(place) % (target.size + 1)
    end = min(start + Int(length), target.size)
    var device = Device { source }, needed = Set<Int>()
    for at in start..end {
      if target[at] != other_target[at] { needed.add(Int(target[at])) }
    }

    made = make(edit device, start, end - start)
    expect made == target[start..end]
    expect device.bytes_read() == needed
  }
}
