// A stand-in for the caller's file, which records how it's used, and can be made to fail.

pub data Unplugged { call: Size }

pub type Call = read(offset: Size, size: Size)

// What goes wrong, and at which call. They're counted from 0.
pub type Fault = fails_at(Size) | short_at(Size)

pub data Device { source: List<u8>, fault: Fault? = none, calls: List<Call> = [] }

// It panics if a read is empty or goes outside the source.
pub fn Device.read(edit self, offset: Size, edit bytes: [u8]) -> Int fails Unplugged {
  require bytes.size > 0

  call = @calls.size
  @calls.push(:read(offset, bytes.size))
  if @fault == :fails_at(call) { fail Unplugged { call } }
  count = if @fault == :short_at(call) { bytes.size - 1 } else { bytes.size }
  bytes[..count].copy_from(@source[offset..offset + count])
  count
}

pub fn Device.longest_read(self) -> Size {
  @calls
      .map(call => match call {
        :read(_, size) => size
      })
      .max()
    else 0
}

// The offsets of the bytes that were read.
pub fn Device.bytes_read(self) -> Set<Int> {
  var offsets = Set<Int>()
  for call in @calls {
    if call is :read(offset, size) {
      for at in offset..offset + size { offsets.add(at) }
    }
  }

  offsets
}
