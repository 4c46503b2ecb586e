// What tests send, where only the sizes matter.

pub fn filler(size: Size) -> List<u8> { List.filled_by(size, at => u8(at % 251)) }

// The sizes of a few messages and of their parts, in the ranges that a test chooses.
pub data Outgoing<MessageSize, PartSize> { size: MessageSize, part_size: PartSize }

pub type Conversation<MessageSize, PartSize> = List<Outgoing<MessageSize, PartSize>>
  where 1 <= it.size <= 4
