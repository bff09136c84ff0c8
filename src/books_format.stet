// The bytes of the file `books`.
import bytes
import crc
import ./books { Books }

// A checksum comes first, since a damaged mark would have some use credited again.
pub fn encode(kept: Books) -> List<u8> {
  claim decode(result) == kept

  body = bytes.encode(kept)
  concat([crc.crc32(0, body).be_bytes(), body])
}

pub fn decode(contents: [u8]) -> Books? {
  checksum = try contents.be32(0)
  body = contents[4..]
  if crc.crc32(0, body) != checksum { return none }
  bytes.try_decode<Books>(body)
}
