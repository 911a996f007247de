// Checksums for what the store writes, and the failure for bytes that don't match theirs.
import crc

// A file doesn't hold what the store wrote to it.
pub data Damaged { file: Text }

pub Damaged is Shown {
  fn text(self) -> LogLine { "{@file} is damaged" }
}

pub const checksum_size = 4

pub fn checksum(contents: [u8]) -> u32 { crc.crc32(0, contents) }

// Returns the contents followed by their checksum.
pub fn seal(take contents: List<u8>) -> List<u8> {
  contents.put_le32(checksum(contents))
  contents
}

// Undoes `seal`. Returns none if the checksum doesn't match.
pub fn unseal(sealed: [u8]) -> [u8]? {
  size = try Size.of(sealed.size - checksum_size)
  if sealed.le32(size) == checksum(sealed[..size]) { sealed[..size] } else { none }
}

test "sealed bytes read back, unless any byte changes" (contents: List<u8>, at: u16, flip: u8) {
  var sealed = seal(contents)
  sealed[Int(at) % sealed.size] ^= flip
  if flip == 0 { expect unseal(sealed) == contents[..] } else { expect unseal(sealed) is none }
}
