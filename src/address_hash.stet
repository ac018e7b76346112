// What's saved of an email address, so as to know it again without keeping a readable copy.
import codec
import sha256
import unicode

pub data AddressHash { hex: Text }
pub AddressHash is Ordered

// This is no secret. It only makes other people's tables of hashed addresses useless here.
const key = "Same Weekends as Us"

// Two addresses have the same hash just when they couldn't both have an account. Hashes are saved,
// so this mustn't change.
pub fn AddressHash.of(email: Str) -> AddressHash {
  // The accounts tell these three from the ASCII that they'd fold to. No address has a space.
  marked = email.replace("\u{17f}", " s").replace("\u{212a}", " k").replace("\u{1fef}", " `")
  folded = unicode.nfc(unicode.fold_simple(unicode.nfc(marked)))
  AddressHash { hex: codec.hex(sha256.hmac_bytes(key, folded)) }
}
