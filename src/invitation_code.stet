// The codes that open a show, such as K7QM-2X9D-HT4B. They're short enough to read out, and have 60
// bits, which is too many to guess.
import sha256

// This leaves out the characters that are easy to mix up.
const alphabet = "23456789ABCDEFGHJKLMNPQRSTUVWXYZ"

pub fn from_secret(secret: Str) -> Text {
  var code = ""
  for index, byte in sha256.sha256(secret)[..12] {
    if index > 0 and index % 4 == 0 { code.add("-") }
    code.push(alphabet[byte % 32])
  }

  code
}

// A code's case, hyphens and spaces don't matter.
pub fn hash(code: Str) -> [u8; 32] {
  sha256.sha256(code.upper_ascii().replace("-", "").replace(" ", ""))
}

expect from_secret("one").size == 14 and from_secret("one") != from_secret("two")
expect hash(" k7qm 2x9dht4b") == hash("K7QM-2X9D-HT4B")
