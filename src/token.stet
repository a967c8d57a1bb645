// The secret that takes a seat back. Only this module can make one, so no seat ever has a token
// that can be guessed.
import codec

pub type Token { pub readonly text: Text }

pub fn Token.draw() -> Token {
  claim last Random.bytes returned secret and secret.size == 16 and result.text == codec.hex(secret)

  Token { text: codec.hex(Random.bytes(16)) }
}
