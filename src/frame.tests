fn picture(body: Body, body_bits: Size) -> Text {
  var levels = ""
  for position in 0..sync_bits + body_bits {
    levels.push(if is_high(body, position) { '1' } else { '0' })
  }

  levels
}

test "the checksum gives its standard's check value" {
  var crc: u16 = 0xffff
  for byte in "123456789".bytes { crc = crc_step(crc, byte) }
  expect crc == 0x29b1
}

test "a request on the wire" {
  expect picture(encode_request(4), request_bits) == "01010101" + "0001110001"
}

test "a reply on the wire" {
  // The checksum of 01 02 03 04 is 89c3.
  body = encode_reply(Message { address: 1, serial: 2, reading: 0x0304 })
  expect picture(body, reply_bits)
    == "01010101 0100000001 0010000001 0110000001 0001000001 0100100011 0110000111".replace(" ", "")
}

test "a reply reads back" (message: Message) {
  expect decode_reply(encode_reply(message)) == message
}

test "a reply with up to three wrong bits is refused" (message: Message, flips: [u8; 3]) {
  var damage: u64 = 0
  for flip in flips { damage |= u64(1) << (flip % 64) }
  expect decode_reply(encode_reply(message) ^ damage) is none
}

test "pulling bits low can't turn one request into another" (sent: Address, other: Address) {
  if sent != other {
    expect (encode_request(sent) & encode_request(other)) != encode_request(other)
  }
}
