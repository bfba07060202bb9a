// Reads the fullest pages of a member's contributions from the built server. It takes minutes, so
// the gate doesn't run it. After `stet build`, run:
//
//     PROGRAM=$PWD/tmp/main DATA=$(mktemp -d) PORT=8090 URL=http://127.0.0.1:8090 \
//       stet run slow/full_page.stet
import exec
import json
import random
import settings
import web
import ../test/run { Contributions, Draft, Flag }

const page_size = 200

// Panics unless each entry of the newest page has this many words, and this long an excerpt.
fn read_page(what: Str, words: Int, excerpt_bytes: Int) {
  url = settings.url("URL") else panic("URL isn't set")
  reader = web.Client { site: web.site(url) }
  began = Clock.monotonic()
  reply = reader.request("/members/root/contributions?limit={page_size}", web.Request {
    max_body: 1 << 28,
  })

  Console.print("{what}: {Clock.monotonic() - began}")
  page = json.decode<Contributions>(reply.body)
  if page.contributions.count(it => it.words == words and it.excerpt.size == excerpt_bytes)
      != page_size {
    panic("the page isn't full, or an entry is wrong")
  }
}

fn main() {
  server = run.start()
  api = run.log_in()

  // Each has 40,000 new words in 200,000 bytes, which are both limits.
  var rng = random.new(1), beginnings = List<Text>()
  for at in 0..page_size {
    text = List.filled_by(40_000, _ => "{rng.below(65_536).hex(4)} ").join("")
    beginnings.push(text[..30])
    _ = run.publish(api, Draft { title: "Long {at}", base: 0, text })
  }

  read_page("The longest articles", words: 40_000, excerpt_bytes: 59)

  // A flag with quotations is looked up for each word.
  for at, beginning in beginnings { _ = run.flag(api, at + 1, Flag { only: [beginning] }) }
  read_page("The same, each flagged in part", words: 39_994, excerpt_bytes: 59)

  for at in 0..page_size {
    text = "{at.zero_pad(3)}{"\u{1}".repeat(199_997)}"
    _ = run.publish(api, Draft { title: "Word {at}", base: 0, text })
  }

  read_page("The longest words, as JSON spells them", words: 1, excerpt_bytes: 200_000)
  _ = exec.stop(server, :term, 10s)
}
