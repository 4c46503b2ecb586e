// Growing a list of bytes with less spare capacity than `extend` would give it. A decoder's header
// and its buffer both grow this way.
part of framing

// Appends bytes to a list that will never hold more than `most`, and returns its new capacity. That
// doubles as bytes arrive, so a header alone can't make it large, but it stops at `most`.
fn extend_within(edit list: List<u8>, bytes: [u8], most: Size) -> Size {
  require 0 < bytes.size <= most - list.size

  claim list.size == old list.size + bytes.size and list.size <= result <= most

  // Most headers and payloads arrive whole, and a copy is quicker than reserving and appending.
  if bytes.size == most {
    list = copy bytes
    return most
  }

  capacity = capacity_for(list.size + bytes.size, most)
  list.reserve_exact(capacity - list.size)
  list.extend(bytes)
  capacity
}

fn extend_exactly(edit list: List<u8>, bytes: [u8]) {
  claim list.size == old list.size + bytes.size

  list.reserve_exact(bytes.size)
  list.extend(bytes)
}

fn capacity_for(size: Size, most: Size) -> Size {
  require 0 < size <= most

  claim size <= result <= min(2 * size, most)

  min(power_of_two_above(size), most)
}

// Whether a list that grows from one size to the other outgrows a power of two.
fn passes_power_of_two(before: Size, after: Size) -> Bool {
  require 0 < before < after

  claim result == any exponent in 0..=56 { before <= 1 << exponent < after }

  power_of_two_above(before - 1) < after
}

// The least power of two that's over a number, which is the first to need one more bit.
fn power_of_two_above(number: Size) -> Int { 1 << u64(number).bit_width() }
