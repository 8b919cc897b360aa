// The code on a boarding pass, such as K7QM-2X9D-HT4B-C8WN.
import codec
import sha256
import unicode

// This leaves out 0, O, 1 and I, which are hard to tell apart on paper.
const alphabet = "23456789ABCDEFGHJKLMNPQRSTUVWXYZ"

// It has 80 random bits, which is too many to guess, even for someone who has its hash.
pub fn new_code() -> Text {
  var code = ""
  for position, byte in Random.bytes(16) {
    if position > 0 and position % 4 == 0 { code.push('-') }
    code.push(alphabet[Int(byte) % alphabet.size])
  }

  code
}

// Only this is saved. Case, spaces and hyphens don't count, even if a phone has made them dashes.
pub fn hash(code: Str) -> Text {
  var plain = ""
  for letter in unicode.words(code).join("").chars {
    if letter is not ('-' | '\u{2010}'..='\u{2015}') { plain.push_char(letter) }
  }

  codec.hex(sha256.sha256(plain.upper_ascii()))
}
