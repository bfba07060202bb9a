// Works out the places of an earlier release's words, which were saved with only their credits. It
// traces each edition again, and never changes a credit.
import ./credits { ContributionId, Credited, Origin }
import ./places { Layout }
import ./removal
import ./state { Contribution, State }
import ./tracing

// The memory must have seen every contribution before `id`, and no other.
pub fn layout_for(
  state: State,
  id: ContributionId,
  made: Contribution,
  previous: Credited,
) -> Layout {
  passages = state.unredacted(made.article, made.edition)
  var text = Credited.of(credits.with_whole_marks(credits.unplaced(passages)))
  traces = likely_traces(state, id, made, previous, text)
  var by_spelling = Map<ContributionId, Map<Text, Size?>>()
  for at in 0..text.words.size {
    credit = text.origins[at].contribution
    found = traces.map(trace => trace[at]).filter(origin => origin.contribution == credit)
    if credit == id {
      text.origins[at].place = at
    } else if not found.is_empty() and found.all(origin => origin == found[0]) {
      text.origins[at] = found[0]
    } else {
      known = by_spelling.get_or_insert_by(credit, () => places_by_spelling(state, credit))
      if known.get(text.words[at].key) is some(place) { text.origins[at].place = place }
    }
  }

  Layout.of_old(passages, text)
}

// It wasn't saved which flags were in place, so this tries with none, and then with a flag on each
// contribution that the edition lost. It returns both traces if neither gives the saved credits.
fn likely_traces(
  state: State,
  id: ContributionId,
  made: Contribution,
  previous: Credited,
  text: Credited,
) -> List<List<Origin>> {
  cleaned = without_lost_contributions(previous, text)
  earlier = state.edition_with(made.article, text.words)
  attempts: List<List<Credited>> = if state.is_removal(made.article, made.edition) {
    [[cleaned]]
  } else {
    [earlier + [previous], earlier + [cleaned, previous]]
  }

  var traces = List<List<Origin>>()
  for bases in attempts {
    traced = tracing.origins_of(state.memory, made.article, bases, text.words, id)
    if traced.map(origin => origin.contribution) == text.contributions() { return [traced] }
    traces.push(traced)
  }

  traces
}

fn without_lost_contributions(previous: Credited, text: Credited) -> Credited {
  kept = Set.of(text.contributions())
  Credited.of(removal.without(previous.pieces(), origin => not kept.has(origin.contribution)))
}

// Returns the place of each of a contribution's words, or none for one that it has more than once.
fn places_by_spelling(state: State, id: ContributionId) -> Map<Text, Size?> {
  made = state.contributions.get(id) else panic("every origin is a recorded contribution")
  own = state.credited(made.article, made.edition)
  var found = Map<Text, Size?>()
  for at, word in own.words {
    if own.origins[at].contribution == id {
      found[word.key] = if found.has(word.key) { none } else { own.origins[at].place }
    }
  }

  found
}
