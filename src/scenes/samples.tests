// Texts, and encyclopedias to start from, that scenes on several subjects share.
import server/scenarios { TestClient }
import ./client { log_in, publish, sign_up }

pub const mill = "The mill stands by the river."
pub const wheel = "The great wheel groaned through the long nights of the flood."
pub const brewer = "The building was sold to a brewer."
pub const steps = "I counted ninety steps inside the tower."
pub const stolen = "Velvet paws tread moonlit rooftops nightly."
pub const thailand = "ประเทศไทยเป็นประเทศในเอเชียตะวันออกเฉียงใต้"
pub const elephants = "ช้างเป็นสัตว์ประจำชาติของประเทศไทย"

// Ann publishes Mill, and Bob edits it as contribution 2. Returns the administrator.
pub fn edit_mill(anns: Str, bobs: Str) -> TestClient {
  root = log_in("root")
  _ = publish(root, sign_up("ann"), "Mill", anns)
  _ = publish(root, sign_up("bob"), "Mill", bobs)
  root
}

// Mal adds a stolen sentence to Ann's article, as contribution 2, and Bo copies it to another.
// Returns the administrator and Bo.
pub fn spread_stolen_text() -> (TestClient, TestClient) {
  (root, ann, bo, mal) = (log_in("root"), sign_up("ann"), sign_up("bo"), sign_up("mal"))
  _ = publish(root, ann, "Cats", "Cats purr. They hunt.")
  _ = publish(root, mal, "Cats", "Cats purr. {stolen} They hunt.")
  _ = publish(root, bo, "Night", "It is dark.\n\n{stolen}\n\nOwls hoot.")
  (root, bo)
}

pub fn mill_with(sentence: Str) -> Text {
  "The mill stands by the river. {sentence} It closed in 1950. The roof is slate."
}

// Ann publishes Mill, and Bob adds his sentence as contribution 2. Returns the administrator and
// Cat.
pub fn publish_mill(sentence: Str = wheel) -> (TestClient, TestClient) {
  (root, ann, bob) = (log_in("root"), sign_up("ann"), sign_up("bob"))
  _ = publish(root, ann, "Mill", mill_with("").replace("  ", " "))
  _ = publish(root, bob, "Mill", mill_with(sentence))
  (root, sign_up("cat"))
}

pub const stock_phrase = "was one of the most important events in"
pub const event = "It {stock_phrase} local history."
pub const treaty = "The treaty of 1648 {stock_phrase} European diplomacy."
pub const rearranged = "{mill} {event} The great oak wheel groaned through the nights. {steps}"

// Only `wheel` is from a book, but all of Bob's contribution 2 spreads. Returns the administrator
// and Cat.
pub fn spread_mixed_text() -> (TestClient, TestClient) {
  (root, ann, bob, cat) = (log_in("root"), sign_up("ann"), sign_up("bob"), sign_up("cat"))
  _ = publish(root, ann, "Mill", mill)
  _ = publish(root, bob, "Mill", "{mill} {steps} {wheel} {event}")
  _ = publish(root, cat, "Floods", "Floods are common. {wheel}")
  _ = publish(root, cat, "Towers", "Towers are tall. {steps}")
  _ = publish(root, ann, "Treaty", treaty)
  (root, cat)
}
