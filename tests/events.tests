// Short ways to say what a decoder should return.
import framing { Event, Message }

pub fn message(header: [u8], payload: [u8]) -> Event { :message(Message { header, payload }) }
