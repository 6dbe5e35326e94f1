// What travels on the wire, bit by bit.
//
// A frame is a sync pattern of eight bits, low and high by turns, and then a body. The body is a
// row of characters with no gaps: a low start bit, eight data bits with the lowest first, and a
// high stop bit.
must not panic

pub const sync_bits = 8
const character_bits = 10
pub const request_bits = character_bits
pub const reply_bits = 6 * character_bits

// Start and stop bits differ, so the wire changes at least this often within a frame.
pub const max_pulse_bits = 9

// The levels that follow the sync pattern, with the first in bit 0. A 1 is high, and so is every
// bit after the body's end, since an idle wire is high.
pub type Body = u64

pub type Address = u8 where it < 8

// The serial number makes two parts of one kind send different replies.
pub data Message { address: u8, serial: u8, reading: u16 }

// The level of a frame at a position that counts from the start of its sync pattern.
pub fn is_high(body: Body, position: Int) -> Bool {
  require 0 <= position < sync_bits + reply_bits

  if position < sync_bits { position % 2 == 1 } else { ((body >> (position - sync_bits)) & 1) == 1 }
}

// Puts a character in front of a body.
fn prepend(byte: u8, rest: Body) -> Body { (rest <<% character_bits) | 0x200 | (u64(byte) << 1) }

fn byte_at(body: Body, index: Int) -> u8 {
  require 0 <= index < 6

  u8.wrap(body >> (index * character_bits + 1))
}

// A request holds the address and then its complement, so bits that are only pulled one way can't
// turn it into another part's.
pub fn encode_request(address: Address) -> Body {
  prepend(address | ((address ^ 7) << 3), u64.max_value())
}

// One byte of CRC-16/CCITT-FALSE, with no table and no loop.
fn crc_step(crc: u16, byte: u8) -> u16 {
  top = (crc >> 8) ^ u16(byte)
  mixed = top ^ (top >> 4)
  (crc <<% 8) ^ (mixed <<% 12) ^ (mixed <<% 5) ^ mixed
}

// A reply holds the address, the serial number, the reading, and a checksum of those.
pub fn encode_reply(message: Message) -> Body {
  high = u8(message.reading >> 8)
  low = u8.wrap(message.reading)
  crc = crc_step(crc_step(crc_step(crc_step(0xffff, message.address), message.serial), high), low)
  checksum = prepend(u8(crc >> 8), prepend(u8.wrap(crc), u64.max_value()))
  prepend(message.address, prepend(message.serial, prepend(high, prepend(low, checksum))))
}

fn message_in(body: Body) -> Message {
  Message {
    address: byte_at(body, 0),
    serial: byte_at(body, 1),
    reading: (u16(byte_at(body, 2)) << 8) | u16(byte_at(body, 3)),
  }
}

// Returns none if a start bit, a stop bit or the checksum is wrong.
pub fn decode_reply(body: Body) -> Message? {
  message = message_in(body)
  if encode_reply(message) == body { message } else { none }
}

pub proof fn reply_reads_back(message: Message) {
  claim decode_reply(encode_reply(message)) == message
  prove message_in(encode_reply(message)) == message by bits
}
