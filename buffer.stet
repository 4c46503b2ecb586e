// Holding a payload as it arrives, in no more memory than it's allowed.
//
// A buffer is usually one list, whose capacity doubles each time its size passes a power of two. A
// limit that moves can leave it full in between, and growing the list then could copy all of it for
// every read. So from then on the payload is kept in pieces, which are joined as they come near
// each other's size.
part of framing

// A piece is over this many times as large as the next. So there are few of them, a byte moves to
// an earlier piece only a few times, and joining two takes little more memory than they have.
const piece_ratio = 8

const small_size = 4096  // Up to this, copying a list is as cheap as starting a piece.

// A task is charged up to 12 KiB at a time for blocks of 1 KiB or less. So a piece, and the list of
// pieces, cost it less if they start just over that.
const least_large_block = 1025

// What each piece takes in that list: a pointer, a size and a capacity.
const piece_entry_size = 24
const piece_list_capacity = least_large_block.ceil_div(piece_entry_size)

type Buffer =
  | whole(List<u8>, Size)  // With its capacity, though a copy may have less.
  | in_pieces(Pieces)

type Pieces { list: List<List<u8>>, size: Size }
  claim @size == all_bytes(@list).size
  claim every at in 1..@list.size { @list[at - 1].size > piece_ratio * @list[at].size }

fn Buffer.new() -> Buffer { :whole([], 0) }

fn Buffer.size(self) -> Size {
  match self {
    :whole(list, _) => list.size
    :in_pieces(pieces) => pieces.size
  }
}

// The bytes that it holds, however they're kept.
spec fn Buffer.bytes(self) -> [u8] {
  match self {
    :whole(list, _) => list
    :in_pieces(pieces) => all_bytes(pieces.list)
  }
}

spec fn all_bytes(pieces: [List<u8>]) -> [u8] {
  last = pieces.last() else return []
  all_bytes(pieces[..pieces.size - 1]) + last
}

// Appends bytes to a buffer that may reserve up to `most`.
//
// A steady limit only ever takes the first two branches. The capacity is then a power of two, or
// else `most`, so bytes that don't fit always pass a power of two.
fn Buffer.add(edit self, bytes: [u8], most: Size) {
  require 0 < bytes.size <= most - @size()

  claim @size() == old @size() + bytes.size
  claim @bytes() == old @bytes() + bytes

  match edit self {
    :whole(list, capacity) => if bytes.size <= capacity - list.size {
      // The bytes fit. A copy has to reserve its capacity again, or `extend` would double it.
      list.reserve_exact(capacity - list.size)
      list.extend(bytes)
    } else if list.is_empty() or passes_power_of_two(list.size, list.size + bytes.size) {
      // It's time to double, which happens only once for each power of two.
      capacity = extend_within(edit list, bytes, most)
    } else if list.size < max(capacity, small_size) {
      // An earlier limit cut the capacity short, and the next could undo any doubling. But the list
      // is cheap to copy, or has spare capacity to use up, which a piece can't have.
      extend_exactly(edit list, bytes)
      capacity = list.size
    } else {
      // An earlier limit left the list full, and it's too large to copy for every read.
      self = :in_pieces(Pieces(list.take(), bytes))
    }
    :in_pieces(pieces) => pieces.add(bytes)
  }
}

// Frees the spare capacity if it's over the limit. That copies the bytes, but they can't get spare
// capacity again before the next power of two.
fn Buffer.trim(edit self, limit: Size) {
  claim @size() == old @size()
  claim @bytes() == old @bytes()

  if edit self is :whole(list, capacity) and capacity > limit {
    list.shrink_to_fit()
    capacity = list.size
  }
}

// Returns the bytes in one list, and leaves the buffer empty.
inline fn Buffer.take(edit self) -> List<u8> {
  claim @size() == 0
  claim result == old @bytes()

  match take replace(edit self, Buffer()) {
    :whole(list, _) => list
    :in_pieces(pieces) => join_all(take pieces.list)
  }
}

// Frees the bytes without joining them, which would take memory. Returns how many there were.
fn Buffer.discard(edit self) -> Size {
  claim @size() == 0 and result == old @size()

  replace(edit self, Buffer()).size()
}

fn Pieces.new(take first: List<u8>, more: [u8]) -> Pieces {
  require first.size + more.size <= Size.largest()

  claim result.size == old first.size + more.size
  claim all_bytes(result.list) == old first + more

  size = first.size
  var list = List<List<u8>>()
  list.reserve_exact(piece_list_capacity)
  list.push(first)
  var pieces = Pieces { list, size }
  pieces.add(more)
  pieces
}

fn Pieces.add(edit self, bytes: [u8]) {
  require @size + bytes.size <= Size.largest()

  claim @size == old @size + bytes.size
  claim all_bytes(@list) == old all_bytes(@list) + bytes

  // Joining comes first, so that many bytes at once go straight to the piece where they belong.
  while @list is [.., earlier, last] and earlier.size <= piece_ratio * (last.size + bytes.size) {
    invariant all_bytes(@list) == old all_bytes(@list)
    decreases @list.size

    join_last_two(edit @list)
  }

  if edit @list.last() is some(last) and last.size <= max(small_size, piece_ratio * bytes.size) {
    extend_exactly(edit last, bytes)
  } else {
    var piece = List<u8>()
    piece.reserve_exact(max(bytes.size, least_large_block))
    piece.extend(bytes)
    @list.push(piece)
  }

  @size += bytes.size
}

fn join_all(take pieces: List<List<u8>>) -> List<u8> {
  claim result == all_bytes(old pieces)

  var list = pieces
  while list.size > 1 { join_last_two(edit list) }

  list.pop() else []
}

fn join_last_two(edit list: List<List<u8>>) {
  require list.size > 1

  claim list.size == old list.size - 1
  claim all_bytes(list) == old all_bytes(list)
  claim list[..list.size - 1] == (old list)[..list.size - 1]

  last = list.remove(list.size - 1)
  extend_exactly(edit list[list.size - 1], last)
}
