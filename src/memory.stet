// Remembers what has been published, so that text which comes back or is copied can be recognized.
// It holds fingerprints and origins, and none of the words themselves.
import diff
import sha256
import server/store
import ./credits { ContributionId, Credited, Origin }
import ./fingerprints { Fingerprint, fingerprint }
import ./places { Run, pack, unpack }
import ./sentences { grazes, sentence_at, sentences_in, without_label }
import ./spans { Span, runs_where }
import ./words { Word }

// This many words in a row are recognized in any article. It takes more of the characters that
// count as only part of a word.
pub const passage_size = 6
const passage_quarters = 4 * passage_size

// A shorter sentence, such as a heading or an initial, isn't distinctive enough to recognize.
const shortest_sentence = 3

// What's known so far of each word's origin.
pub type Origins = List<Origin?>

// Stands for an article in each of its many rows, since a title may be long.
type ArticlePrint = [u8; 32]

fn article_print(article: Str) -> ArticlePrint { sha256.sha256(article) }

// Deleted words that are too few to be a passage are recognized by the one or two words on one side
// of them.
type Side = left | right
type Reach = one_word | two_words
type CutKey = (ArticlePrint, Text, Fingerprint)

// `is_whole` is false if these words were only one end of what was deleted.
data Cut { origins: List<Run>, is_whole: Bool }

// The origins that a passage's words had when it was first published.
pub type FirstOrigins = List<Origin> where it.size >= passage_size

// It has seen each contribution up to `latest`.
pub type Memory {
  passages: store.Table<Fingerprint, List<Run>> = store.Table(),
  sentences: store.Table<(ArticlePrint, Fingerprint), List<Run>> = store.Table(),
  cuts: store.Table<CutKey, Cut> = store.Table(),
  editions: store.Table<(ArticlePrint, Fingerprint), ContributionId> = store.Table(),
  pub readonly latest: ContributionId = 0,
}

// It's all worked out from the editions. So when the rules for words or passages change, save each
// field under a new name and remove the old one. upgrade/upgrade.stet then fills them again,
// and traces every sign afresh as it goes.
pub Memory is store.Tables {
  passages as "passages_4"
  sentences as "sentences_4"
  cuts as "cuts_4"
  editions as "editions_4"
  latest as "latest_4"
  removed = [
    "passages", "sentences", "cuts", "editions", "latest", "passages_2", "sentences_2", "cuts_2",
    "passages_3", "sentences_3", "cuts_3", "editions_3", "latest_3",
  ]
}

pub fn Memory.new() -> Memory { Memory {} }

// The number is written out, so that a slip in the constants can't change the claims too.
spec fn is_long_enough(run: [Word]) -> Bool { run.sum(word => word.length) >= 24 }

spec fn is_passage_in(text: [Word], span: Span) -> Bool {
  span.start < span.end <= text.size and is_long_enough(text[span.start..span.end])
}

spec fn is_shortest_from(text: [Word], start: Int, span: Span) -> Bool {
  span.start == start
    and is_passage_in(text, span)
    and not is_long_enough(text[start..span.end - 1])
}

// Returns the shortest passage that starts at this position, if the text goes on for long enough.
fn passage_from(text: [Word], start: Size) -> Span? {
  require start <= text.size

  claim match result {
    some(span) => is_shortest_from(text, start, span)
    none => not is_long_enough(text[start..])
  }

  var quarters = 0
  for at in start..text.size {
    quarters += text[at].length
    if quarters >= passage_quarters { return Span { start, end: at + 1 } }
  }

  none
}

// The same, for one that ends there.
fn passage_to(text: [Word], end: Size) -> Span? {
  require end <= text.size

  claim if result is some(span) { is_passage_in(text, span) }

  var quarters = 0
  for at in reverse 0..end {
    quarters += text[at].length
    if quarters >= passage_quarters { return Span { start: at, end } }
  }

  none
}

// Returns the shortest passage that starts at each word, and the shortest that ends at each. They
// only differ in mixed text, where the first kind may not reach a copy's last characters.
fn passage_spans(text: [Word]) -> List<Span> {
  // Nothing shorter is taken for a passage, and none is missed.
  claim every span in result { is_passage_in(text, span) }
  claim every start in 0..text.size {
    if is_long_enough(text[start..]) {
      any span in result { is_shortest_from(text, start, span) }
    }
  }

  var spans = List<Span>()
  for at in 0..text.size {
    if passage_from(text, at) is some(span) { spans.push(span) }
    if passage_to(text, at + 1) is some(span) and passage_from(text, span.start) != some(span) {
      spans.push(span)
    }
  }

  spans
}

pub fn passage_prints(text: [Word]) -> List<(Span, Fingerprint)> {
  claim result.map(((span, _)) => span) == passage_spans(text)
  claim every (span, print) in result {
    is_passage_in(text, span) and print == fingerprint(text[span.start..span.end])
  }

  passage_spans(text).map(span => (span, fingerprint(text[span.start..span.end])))
}

pub fn Memory.first_origins(self, print: Fingerprint) -> FirstOrigins? {
  unpack(try @passages.get(print))
}

// Returns the last contribution that left the article with just these words.
pub fn Memory.recall_edition(self, article: Str, text: [Word]) -> ContributionId? {
  @editions.get((article_print(article), fingerprint(text)))
}

pub fn Memory.has_every_passage_of(self, before: Memory) -> Bool {
  @passages.all_old_rows(before.passages, _ => false)
}

// The same, in a form that a proof can follow through several steps.
pub spec fn Memory.extends(self, before: Memory) -> Bool {
  every print: Fingerprint {
    if before.passages.row(print) is some(origins) { @passages.row(print) == some(origins) }
  }
}

// Call this as contribution `id` puts `edition` in the place of `previous`.
pub fn Memory.record(
  edit self,
  id: ContributionId,
  article: Str,
  previous: Credited,
  edition: Credited,
) {
  claim every (_, print) in passage_prints(edition.words) { @passages.has(print) }
  claim @extends(old self)

  // A passage belongs to whoever published it first. As with cuts, the store is faster in key
  // order.
  for (span, print) in passage_prints(edition.words).sorted_by(it => it.1) {
    if not @passages.has(print) {
      @passages.insert(print, pack(edition.origins[span.start..span.end]))
    }
  }

  scope = article_print(article)
  sentences = distinctive_sentences(edition.words)
    .map(span => (span, fingerprint(edition.words[span.start..span.end])))
  for (span, print) in sentences.sorted_by(it => it.1) {
    key = (scope, print)
    origins = pack(edition.origins[span.start..span.end])
    if @sentences.get(key) != some(origins) { @sentences.put(key, origins) }
  }

  @record_cuts(article, previous, edition)
  @editions.put((scope, fingerprint(edition.words)), id)
  @latest = id
}

pub fn Memory.record_cuts(edit self, article: Str, previous: Credited, edition: Credited) {
  scope = article_print(article)
  var rows = List<(CutKey, Cut)>()
  for deleted in deletions(previous, edition) {
    for side in Side.all {
      for span in ends_of(previous.words, deleted, side) {
        cut = Cut {
          origins: pack(previous.origins[span.start..span.end]),
          is_whole: span == deleted,
        }

        for reach in Reach.all {
          rows.push((cut_key(scope, previous.words, span, side, reach), cut))
        }
      }
    }
  }

  // There may be 160,000, and the store takes them much faster in the order of their keys.
  rows.sort_by(((key, _)) => (key.1[..], key.2))
  for (key, cut) in take rows { @cuts.put(key, cut) }
}

// Finds the sentences that have stood in this article before.
pub fn Memory.recall_sentences(self, article: Str, text: [Word]) -> Origins {
  var origins: Origins = List.filled(text.size, none)
  scope = article_print(article)
  for span in distinctive_sentences(text) {
    known = @sentences.get((scope, fingerprint(text[span.start..span.end]))) else continue
    for i, origin in unpack(known) { origins[span.start + i] = origin }
  }

  origins
}

// Fills in deleted words that were put back beside a word that they used to stand next to. They
// have to be all that was deleted there, or all that's added there. Otherwise a fresh text that
// only begins as a deleted one did would count as restoring it. For the same reason, they don't
// count in a sentence that's all added, if they only graze it.
pub fn Memory.recall_cuts(self, article: Str, text: [Word], edit origins: Origins) {
  (scope, sentences) = (article_print(article), sentences_in(text))
  for side in Side.all {
    repeated = repeated_keys(text, origins)
    for gap in runs_where(origins.map(origin => origin is none)) {
      neighbor = text.get(if side is :left { gap.start - 1 } else { gap.end })
      has_twin = neighbor is some(word) and repeated.has(word.key)
      for span in ends_of(text, gap, side) {
        if @cut_at(scope, text, span, side, has_twin) is some(cut)
            and (cut.is_whole or span == gap) {
          for i, origin in unpack(cut.origins) {
            sentence = sentence_at(sentences, span.start + i)
            is_added = gap.start <= sentence.start and sentence.end <= gap.end
            if not (is_added and grazes(span, sentence)) { origins[span.start + i] = origin }
          }

          break
        }
      }
    }
  }
}

// One neighbor doesn't tell where the words stood if it has a twin, as most "in"s and "of"s do.
fn Memory.cut_at(
  self,
  article: ArticlePrint,
  text: [Word],
  span: Span,
  side: Side,
  has_twin: Bool,
) -> Cut? {
  if @cuts.get(cut_key(article, text, span, side, :two_words)) is some(cut) { return cut }
  cut = try @cuts.get(cut_key(article, text, span, side, :one_word))
  if not has_twin { return cut }

  // A passage that these words finish can show the place too.
  Span { start, end } = try if side is :left {
    passage_to(text, span.end)
  } else {
    passage_from(text, span.start)
  }

  first = try @first_origins(fingerprint(text[start..end]))
  there = first[span.start - start..span.end - start]
  is_same = there.map(it => it.contribution) == unpack(cut.origins).map(it => it.contribution)
  if is_same { Cut { ..cut, origins: pack(there) } } else { none }
}

// Returns the keys that more than one of the traced words has.
fn repeated_keys(text: [Word], origins: Origins) -> Set<Text> {
  var seen = Set<Text>(), repeated = Set<Text>()
  for at, word in text {
    if origins[at] is not none and not seen.add(word.key) { repeated.add(word.key) }
  }

  repeated
}

// Fills in the words of passages that were published before, in any article. Where overlapping
// passages disagree about a word, the oldest contribution gets it. One that only grazes a sentence
// gives a word there its origin only if something else in the sentence is from that contribution.
pub fn Memory.recall_passages(self, text: [Word], edit origins: Origins) {
  is_open = origins.map(origin => origin is none)
  sentences = sentences_in(text)
  var grazed = List<(Size, Origin)>()
  for passage in passage_spans(text) {
    if not is_open[passage.start..passage.end].has(true) { continue }
    known = @first_origins(fingerprint(text[passage.start..passage.end])) else continue
    for i, origin in known {
      at = passage.start + i
      if not is_open[at] { continue }
      if grazes(passage, sentence_at(sentences, at)) {
        grazed.push((at, origin))
      } else {
        origins[at] = older(origins[at] else origin, origin)
      }
    }
  }

  vouched = grazed.filter_map(((at, origin)) => {
    if origins[at] is some(found) and older(found, origin) == found { return none }
    sentence = sentence_at(sentences, at)
    (at, try with_voucher(origin, origins[sentence.start..sentence.end]))
  })

  for (at, origin) in vouched { origins[at] = older(origins[at] else origin, origin) }
}

// Returns none if nothing in the grazed word's sentence is from its contribution.
fn with_voucher(grazed: Origin, sentence: [Origin?]) -> Origin? {
  others = sentence.filter_map(it => it).filter(it => it.contribution == grazed.contribution)
  if others.is_empty() { return none }
  place = grazed.place else return grazed
  if grazed.voucher is not none or others.any(it => it.place is none) { return grazed }
  nearest = others.filter_map(it => it.voucher else it.place).min_by(other => (other - place).abs())
  Origin { ..grazed, voucher: nearest.map(it => it) }
}

// If both are from one contribution, the one that was found first stands.
fn older(found: Origin, other: Origin) -> Origin {
  if other.contribution < found.contribution { other } else { found }
}

// The first origins that a word has in the passages around it, which may disagree.
pub data Sightings { oldest: Origin, youngest: ContributionId }

// Returns the origins of a sentence that was published before word for word, in any article. That
// is, each passage in it was.
pub fn Memory.recall_whole(self, sentence: [Word]) -> List<Sightings>? {
  passages = passage_spans(sentence)
  if passages.is_empty() { return none }
  var found = List.filled(sentence.size, Sightings { oldest: Origin(Int.max_value()), youngest: 0 })
  for passage in passages {
    known = try @first_origins(fingerprint(sentence[passage.start..passage.end]))
    for i, origin in known {
      edit seen = found[passage.start + i]
      (seen.oldest, seen.youngest) =
        (older(seen.oldest, origin), max(origin.contribution, seen.youngest))
    }
  }

  found
}

// One that has a label is also known without it, since a list's item may come back with another
// number. The whole one comes second, so that it counts for more.
fn distinctive_sentences(text: [Word]) -> List<Span> {
  var spans = sentences_in(text).flat_map(span => [without_label(text, span), span])
  spans.dedup()
  spans.filter(span => span.size() >= shortest_sentence)
}

// Returns the runs of `previous` that `edition` no longer has in their place.
fn deletions(previous: Credited, edition: Credited) -> List<Span> {
  var is_deleted = List.filled(previous.words.size, false)
  for change in diff.items(keys_and_origins(previous), keys_and_origins(edition)) {
    if change is :removed(at) { is_deleted[at] = true }
  }

  runs_where(is_deleted)
}

fn keys_and_origins(text: Credited) -> List<(Text, ContributionId, Int)> {
  List.filled_by(text.words.size, at => {
    origin = text.origins[at]
    (copy text.words[at].key, origin.contribution, origin.place else -1)
  })
}

// Returns the parts of `run` that touch that side and are shorter than a passage, longest first.
fn ends_of(text: [Word], run: Span, side: Side) -> List<Span> {
  part = text[run.start..run.end]
  passage = if side is :left { passage_from(part, 0) } else { passage_to(part, part.size) }
  longest = if passage is some(span) { span.size() - 1 } else { run.size() }
  List.filled_by(longest, shorter_by => match side {
    :left => Span { start: run.start, end: run.start + longest - shorter_by }
    :right => Span { start: run.end - longest + shorter_by, end: run.end }
  })
}

// The key covers the words in `span` and their neighbors, as far as the edge of the text.
fn cut_key(article: ArticlePrint, text: [Word], span: Span, side: Side, reach: Reach) -> CutKey {
  (anchor, start, end) = match side {
    :left if span.start == 0 => ("start", span.start, span.end)
    :left if reach is :one_word => ("left", span.start - 1, span.end)
    :left if span.start == 1 => ("start 2", span.start - 1, span.end)
    :left => ("left 2", span.start - 2, span.end)
    :right if span.end == text.size => ("end", span.start, span.end)
    :right if reach is :one_word => ("right", span.start, span.end + 1)
    :right if span.end == text.size - 1 => ("end 2", span.start, span.end + 1)
    :right => ("right 2", span.start, span.end + 2)
  }

  (article, anchor, fingerprint(text[start..end]))
}
