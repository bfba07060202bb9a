// Short stand-ins for runs of words, by which they're recognized later.
import sha256 { Sha256 }
import ./words { Word }

// Stands for a run of words, whatever their case and punctuation.
pub type Fingerprint = [u8; 16]

// The hash is a cryptographic one, so that nobody can craft words that pass for someone else's.
pub fn fingerprint(words: [Word]) -> Fingerprint {
  var hash = Sha256.new()
  for word in words {
    hash.add(word.key)
    hash.add("\n")
  }

  digest = hash.digest()
  var print: Fingerprint = [0; 16]
  for i in 0..print.size { print[i] = digest[i] }
  print
}
