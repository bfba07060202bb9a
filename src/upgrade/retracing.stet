// Divides an edition in an older format into today's words, and traces it again for what wasn't
// saved: its signs' origins, and in formats 1 to 3 its words' places. No word's credit changes.
import ../characters
import ../credits { ContributionId, Credited, Origin, Piece }
import ../removal
import ../state { Contribution, State }
import ../tracing
import ../words { Word }
import ./late_places
import ./resplitting { split_as_one, starts_of }

// The memory must have seen every contribution before `id`, and no other.
pub fn pieces_for(
  state: State,
  id: ContributionId,
  made: Contribution,
  previous: Credited,
) -> List<Piece> {
  has_places = state.has_layout(made.article, made.edition)
  saved = if has_places {
    state.pieces(made.article, made.edition)
  } else {
    credits.unplaced(state.unredacted(made.article, made.edition))
  }

  var text = in_todays_words(saved)
  if not has_places or text.words.any(word => word.role is :sign) {
    traces = likely_traces(state, id, made, previous, text)
    if not has_places { find_places(state, id, traces, edit text) }
    for at, traced in traces[0] {
      if text.words[at].role is not :sign { continue }
      text.origins[at] = if traced.contribution != id {
        traced
      } else if state.is_removal(made.article, made.edition) {
        Origin(text.origins[at].contribution)  // A removal writes nothing.
      } else {
        Origin(id, if has_places { late_places.of_sign(at) } else { at })
      }
    }
  }

  with_marks_as_cut(text, saved)
}

fn in_todays_words(saved: [Piece]) -> Credited {
  found = split_as_one(credits.texts_of(saved), :first_letter)
  origins = found.map(((_, at)) => saved[at].origin)
  var split = List<Word>()
  for (word, _) in take found { split.push(word) }
  Credited { words: split, origins }
}

// Where a word's mark was cut up, the part that's credited to someone else stays theirs.
fn with_marks_as_cut(text: Credited, saved: [Piece]) -> List<Piece> {
  starts = starts_of(credits.texts_of(saved))
  var pieces = List<Piece>(), start = 0
  for at, word in text.words {
    (own, end) = (text.origins[at], start + word.text.size)
    var origin = own, done = 0
    for inner in starts.partition_point(
      it => it < start + word.spelling.end
    )..starts.partition_point(it => it < end) {
      (offset, other) = (starts[inner] - start, saved[inner].origin)
      part = word.text[offset..].first_bytes(saved[inner].text.size)
      if word.role is :sign or characters.is_punctuation(part) { continue }
      pieces.push(Piece { text: word.text[done..offset], origin })
      (origin, done) = (if other.contribution == own.contribution { own } else { other }, offset)
    }

    pieces.push(Piece { text: word.text[done..], origin })
    start = end
  }

  pieces
}

fn find_places(state: State, id: ContributionId, traces: [List<Origin>], edit text: Credited) {
  var by_spelling = Map<ContributionId, Map<Text, Size?>>()
  for at in 0..text.words.size {
    credit = text.origins[at].contribution
    found = traces.map(trace => trace[at]).filter(origin => origin.contribution == credit)
    if credit == id {
      text.origins[at].place = at
    } else if not found.is_empty() and found.all(origin => origin == found[0]) {
      text.origins[at] = found[0]
    } else {
      known = by_spelling.get_or_insert_by(credit, () => places_by_spelling(state, credit))
      if known.get(text.words[at].key) is some(place) { text.origins[at].place = place }
    }
  }
}

// It wasn't saved which flags were in place, so this tries with none, and then with a flag on each
// contribution that the edition lost. It returns both traces if neither gives the saved credits.
fn likely_traces(
  state: State,
  id: ContributionId,
  made: Contribution,
  previous: Credited,
  text: Credited,
) -> List<List<Origin>> {
  cleaned = without_lost_contributions(previous, text)
  earlier = state.edition_with(made.article, text.words)
  attempts: List<List<Credited>> = if state.is_removal(made.article, made.edition) {
    [[cleaned, previous]]
  } else {
    [earlier + [previous], earlier + [cleaned, previous]]
  }

  var traces = List<List<Origin>>()
  for bases in attempts {
    traced = tracing.origins_of(state.memory, made.article, bases, text.words, id)
    agrees = List.filled_by(traced.size, at => {
      traced[at].contribution == text.origins[at].contribution or text.words[at].role is :sign
    })

    if not agrees.has(false) { return [traced] }
    traces.push(traced)
  }

  traces
}

fn without_lost_contributions(previous: Credited, text: Credited) -> Credited {
  kept = Set.of(text.contributions())
  Credited.of(removal.without(previous.pieces(), origin => not kept.has(origin.contribution)))
}

// Returns the place of each of a contribution's words, or none for one that it has more than once.
fn places_by_spelling(state: State, id: ContributionId) -> Map<Text, Size?> {
  made = state.contributions.get(id) else panic("every origin is a recorded contribution")
  own = state.credited(made.article, made.edition)
  var found = Map<Text, Size?>()
  for at, word in own.words {
    if own.origins[at].contribution == id {
      found[word.key] = if found.has(word.key) { none } else { own.origins[at].place }
    }
  }

  found
}
