import ./words { split }

test "a fingerprint depends on the words and their order alone" {
  expect fingerprint(split("Cats purr.")) == fingerprint(split("cats, PURR"))
  expect fingerprint(split("Cats purr.")) != fingerprint(split("Purr cats."))
  expect fingerprint(split("Cats purr.")) != fingerprint(split("Cat spurr."))
}
