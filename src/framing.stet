// Wraps bytes for storage, so that it shows if they're cut short or damaged there.

import crc

pub type BadFrame = cut_short | damaged

// The header is the size of the body. Each of the two is followed by its own checksum, so a
// damaged size isn't taken for a frame that's cut short.
const checksum_size = 8
const header_size = 8 + checksum_size

pub fn framed(take contents: List<u8>) -> List<u8> {
  claim unframed(result) == old contents

  body = sealed(contents)
  sealed(u64(body.size).le_bytes()) + body
}

pub fn unframed(frame: [u8]) -> [u8] fails BadFrame {
  if frame.size < header_size { fail BadFrame.cut_short }
  body = frame[header_size..]
  size = unsealed(frame[..header_size])?.le64(0) else fail BadFrame.damaged
  if u64(body.size) < size { fail BadFrame.cut_short }
  if u64(body.size) > size { fail BadFrame.damaged }
  unsealed(body) else fail BadFrame.damaged
}

fn sealed(take contents: List<u8>) -> List<u8> {
  claim result.size == old contents.size + checksum_size and unsealed(result) == old contents

  contents.put_le64(crc.crc64(0, contents))
  contents
}

fn unsealed(stored: [u8]) -> [u8]? {
  size = stored.size - checksum_size
  checksum = try stored.le64(size)
  if checksum == crc.crc64(0, stored[..size]) { stored[..size] } else { none }
}
