// Holding a payload as it arrives, in no more memory than it's allowed.
//
// A buffer is usually one list, whose room doubles each time it passes a power of two. A limit that
// moves can leave it with no spare room in between, and growing the list then could copy all of it
// for every read. So from then on the payload is kept in pieces, which are joined as they come near
// each other's size.
part of framing

// A piece is over this many times as large as the next. So there are few of them, a byte moves to
// an earlier piece only a few times, and joining two takes little more memory than they have.
const piece_ratio = 8

const small_size = 4096  // Up to this, copying a list is as cheap as starting a piece.

// A task is charged up to 12 KiB at a time for blocks of 1 KiB or less. So a piece, and the list of
// pieces, cost it less if they start just over that.
const least_piece_room = 1025
const piece_list_room = 43

type Buffer =
  | whole(List<u8>, Size)  // With how many bytes are reserved for it, though a copy may have fewer.
  | in_pieces(Pieces)

type Pieces { list: List<List<u8>>, size: Size }
  claim @size == all_bytes(@list).size
  claim every at in 1..@list.size { @list[at - 1].size > piece_ratio * @list[at].size }

fn Buffer.new() -> Buffer { :whole([], 0) }

fn Buffer.size(self) -> Size {
  match self {
    :whole(list, _) => list.size
    :in_pieces(pieces) => pieces.size
  }
}

// Appends bytes to a buffer that may reserve up to `most`.
fn Buffer.add(edit self, bytes: [u8], most: Size) {
  require 0 < bytes.size <= most - @size()

  claim @size() == old @size() + bytes.size
  claim @bytes() == old @bytes() + bytes

  match edit self {
    :whole(list, room) => if bytes.size <= room - list.size {
      list.reserve_exact(room - list.size)  // Without this, a copy's list would double.
      list.extend(bytes)
    } else if list.is_empty() or passes_power_of_two(list.size, list.size + bytes.size) {
      room = extend_within(edit list, bytes, most)
    } else if list.size < max(room, small_size) {
      extend_exactly(edit list, bytes)  // This uses up any spare room, which a piece can't have.
      room = list.size
    } else {
      self = :in_pieces(Pieces(list.take(), bytes))
    }
    :in_pieces(pieces) => pieces.add(bytes)
  }
}

// Frees the spare room if it's over the limit. That copies the bytes, but they can't get spare room
// again before the next power of two.
fn Buffer.trim(edit self, limit: Size) {
  claim @size() == old @size()
  claim @bytes() == old @bytes()

  if edit self is :whole(list, room) and room > limit {
    list.shrink_to_fit()
    room = list.size
  }
}

// Returns the bytes in one list, and leaves the buffer empty.
inline fn Buffer.take(edit self) -> List<u8> {
  claim @size() == 0
  claim result == old @bytes()

  match take replace(edit self, Buffer()) {
    :whole(list, _) => list
    :in_pieces(pieces) => join_all(take pieces.list)
  }
}

// Frees the bytes without joining them, which would take memory. Returns how many there were.
fn Buffer.discard(edit self) -> Size {
  claim @size() == 0 and result == old @size()

  replace(edit self, Buffer()).size()
}

fn Pieces.new(take first: List<u8>, more: [u8]) -> Pieces {
  require first.size + more.size <= Size.largest()

  claim result.size == old first.size + more.size
  claim all_bytes(result.list) == old first + more

  size = first.size
  var list = List<List<u8>>()
  list.reserve_exact(piece_list_room)
  list.push(first)
  var pieces = Pieces { list, size }
  pieces.add(more)
  pieces
}

fn Pieces.add(edit self, bytes: [u8]) {
  require @size + bytes.size <= Size.largest()

  claim @size == old @size + bytes.size
  claim all_bytes(@list) == old all_bytes(@list) + bytes

  // Joining comes first, so that many bytes at once go straight to the piece where they belong.
  while @list is [.., earlier, last] and earlier.size <= piece_ratio * (last.size + bytes.size) {
    invariant all_bytes(@list) == old all_bytes(@list)
    decreases @list.size

    join_last_two(edit @list)
  }

  if edit @list.last() is some(last) and last.size <= max(small_size, piece_ratio * bytes.size) {
    extend_exactly(edit last, bytes)
  } else {
    var piece = List<u8>()
    piece.reserve_exact(max(bytes.size, least_piece_room))
    piece.extend(bytes)
    @list.push(piece)
  }

  @size += bytes.size
}

fn join_all(take pieces: List<List<u8>>) -> List<u8> {
  claim result == all_bytes(old pieces)

  var list = pieces
  while list.size > 1 { join_last_two(edit list) }

  list.pop() else []
}

fn join_last_two(edit list: List<List<u8>>) {
  require list.size > 1

  claim list.size == old list.size - 1
  claim all_bytes(list) == old all_bytes(list)
  claim list[..list.size - 1] == (old list)[..list.size - 1]

  last = list.remove(list.size - 1)
  extend_exactly(edit list[list.size - 1], last)
}

fn extend_exactly(edit list: List<u8>, bytes: [u8]) {
  claim list.size == old list.size + bytes.size

  list.reserve_exact(bytes.size)
  list.extend(bytes)
}

// Whether there's a power of two that's at least `before` and less than `after`.
fn passes_power_of_two(before: Size, after: Size) -> Bool {
  require 0 < before < after

  2 * before <= 1 << (after - 1).bit_width()
}

// Appends bytes to a buffer that will never hold more than `most`. Its memory doubles as bytes
// arrive, so a header alone can't make it large, but stops at `most`, which `extend` would pass.
// Returns how many bytes it then has room for.
fn extend_within(edit buffer: List<u8>, bytes: [u8], most: Size) -> Size {
  require 0 < bytes.size <= most - buffer.size

  claim buffer.size == old buffer.size + bytes.size and buffer.size <= result <= most

  // Most headers and payloads arrive whole, and a copy is quicker than reserving and appending.
  if bytes.size == most {
    buffer = copy bytes
    return most
  }

  room = capacity_for(buffer.size + bytes.size, most)
  buffer.reserve_exact(room - buffer.size)
  buffer.extend(bytes)
  room
}

fn capacity_for(size: Size, most: Size) -> Size {
  require 0 < size <= most

  claim size <= result <= min(2 * size, most)

  min(1 << u64(size).bit_width(), most)
}
