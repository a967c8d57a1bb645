// The secret that takes a seat back. Only this module can make one, so no seat ever has a token
// that can be guessed.
import codec
import sha256

pub type Token { pub readonly text: Text }

pub fn Token.draw() -> Token {
  claim last Random.bytes returned secret and secret.size == 16 and result.text == codec.hex(secret)

  Token { text: codec.hex(Random.bytes(16)) }
}

pub fn Token.matches(self, guess: Str) -> Bool { sha256.constant_time_eq(@text, guess) }
