// Runs of bytes that show any damage. A frame is a size, that many bytes, and a checksum of both.
// The checksum starts from a seed that says where the frame belongs.
import crc

pub const overhead = 8

pub fn put(edit out: List<u8>, seed: u32, body: [u8]) {
  start = out.size
  out.put_be32(u32(body.size))
  out.extend(body)
  out.put_be32(crc.crc32c(seed, out[start..]))
}

// Returns the body of the frame at `at`, and moves past it. Returns none if it's damaged or cut
// off.
pub fn next(input: [u8], edit at: Size, seed: u32) -> [u8]? {
  end = at + 4 + Int(try input.be32(at))
  if try input.be32(end) != crc.crc32c(seed, input[at..end]) { return none }
  body = input[at + 4..end]
  at = end + 4
  body
}

test "a frame reads back, unless it's changed, cut or in another place" (body: List<u8>, flip: u8) {
  var bytes: List<u8> = [9], at: Size = 1
  put(edit bytes, 7, body)
  for i in 1..bytes.size {
    var changed = copy bytes
    changed[i] ^= max(flip, 1)
    expect next(changed, edit at, 7) is none and next(bytes[..i], edit at, 7) is none
  }

  expect next(bytes, edit at, 8) is none
  expect next(bytes, edit at, 7) == body[..] and at == 1 + body.size + overhead
}
