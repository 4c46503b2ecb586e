// Short ways to write a decoder's answers: its events, and whether its end is clean.
import framing { Decoder, Event, Message, TooLarge }

pub fn message(header: [u8], payload: [u8]) -> Event { :message(Message { header, payload }) }

pub fn too_large(header: [u8], min_size: i128) -> Event {
  :too_large(TooLarge { header, min_size })
}

pub fn is_clean(decoder: Decoder) -> Bool {
  decoder.finish() catch _ { return false }
  true
}
