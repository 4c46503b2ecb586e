// Short ways to say what a decoder should return.
import framing { Decoder, Event, Message, TooLarge }

pub fn message(header: [u8], payload: [u8]) -> Event { :message(Message { header, payload }) }

pub fn too_large(header: [u8], min_size: i128) -> Event {
  :too_large(TooLarge { header, min_size })
}

pub fn is_clean(decoder: Decoder) -> Bool {
  decoder.finish() catch _ { return false }
  true
}

pub fn filler(size: Size) -> List<u8> { List.filled_by(size, at => u8(at % 251)) }
