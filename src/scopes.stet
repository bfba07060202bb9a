// Keeps which words a flag covers, if it was given quotations. Any other flag covers all of its
// contribution's.
part upgrade/sign_scopes

import server/store
import ./credits { ContributionId, Credited, Origin }
import ./places { Run }
import ./quotations { BadQuotation, Quotations }
import ./sentences { sentence_at, sentences_in }
import ./spans { Span }
import ./upgrade/late_places

// `covered` has places in the contribution's own edition, each with the sentence that it's in.
pub data Scope { quotations: Quotations, covered: List<(Size, Span)> }

// `edition` is the one that contribution `id` made.
pub fn Scope.of(edition: Credited, id: ContributionId, lists: Quotations) -> Scope {
  Scope {
    quotations: lists,
    covered: rows_for(edition, id, quotations.covered_in(edition, id, lists)),
  }
}

// Returns the places of the words at these positions, each with the places that its sentence spans.
fn rows_for(edition: Credited, id: ContributionId, positions: [Size]) -> List<(Size, Span)> {
  sentences = sentences_in(edition.words)
  positions.chunks_by(at => sentence_at(sentences, at)).flat_map(covered => {
    sentence = sentence_at(sentences, covered[0])
    in_order = edition.origins[sentence.start..sentence.end]
      .filter_map(origin => if origin.contribution == id { origin.place } else { none })
      .filter(place => not late_places.is_late(place))
    span = Span { start: in_order.first() else 0, end: in_order.last().map(it => it + 1) else 0 }
    covered.map(at => (edition.origins[at].place else panic("its own words have places"), span))
  })
}

// Each covered word has a row, so that it can be looked up without reading the others.
pub type Scopes {
  quotations: store.Table<ContributionId, Quotations> = store.Table(),
  covered: store.Table<(ContributionId, Int), Span> = store.Table(),
}

pub Scopes is store.Tables

pub fn Scopes.new() -> Scopes { Scopes {} }

pub fn Scopes.has(self, id: ContributionId) -> Bool { @quotations.has(id) }

pub fn Scopes.quotations_of(self, id: ContributionId) -> Quotations {
  @quotations.get(id) else Quotations {}
}

// Returns whether the flag on this word's contribution covers it, supposing that there is one. Any
// flag covers a word whose place isn't known.
pub fn Scopes.covers(self, origin: Origin) -> Bool {
  if not @has(origin.contribution) { return true }
  place = origin.place else return true
  sentence = @covered.get((origin.contribution, place)) else return false

  // A sentence that has spared words from elsewhere may begin or end like a covered one by chance.
  voucher = origin.voucher else return true
  sentence.start <= voucher < sentence.end or @covered.has((origin.contribution, voucher))
}

pub fn Scopes.covers_any(self, run: Run) -> Bool {
  claim result == any origin: Origin { run.has(origin) and @covers(origin) }

  // One look rules out a long run of spared words.
  if @has(run.contribution) and run.place is some(first) {
    rows =
      @covered.all().from((run.contribution, first)).before((run.contribution, first + run.size))
    if rows.count() == 0 { return false }
  }

  for offset in 0..run.size {
    invariant every origin: Origin {
      if Run { ..run, size: offset }.has(origin) { not @covers(origin) }
    }

    if @covers(run.origin_at(offset)) { return true }
  }

  false
}

pub fn Scopes.set(edit self, id: ContributionId, scope: Scope?) {
  claim @has(id) == (scope is not none)
  claim every other: ContributionId { other == id or @has(other) == (old self).has(other) }
  claim every origin: Origin {
    origin.contribution == id or @covers(origin) == (old self).covers(origin)
  }

  claim if scope is some(new) {
    every place: Int {
      @covered.has((id, place)) == new.covered.any(it => it.0 == place)
    }
  }

  @quotations.remove(id)
  _ = @covered.remove_range(:under(id))
  new = scope else return
  @quotations.put(id, new.quotations)
  for (place, sentence) in new.covered { @covered.put((id, place), sentence) }
}

pub fn Scopes.is_unchanged_from(self, before: Scopes) -> Bool {
  @quotations.all_changes(before.quotations, (_, _, _) => false)
    and @covered.all_changes(before.covered, (_, _, _) => false)
}

// Returns the contributions whose scopes differ.
pub fn Scopes.changed_from(self, before: Scopes) -> Set<ContributionId> {
  var ids = Set<ContributionId>()
  _ = @quotations.all_changes(before.quotations, (id, _, _) => {
    ids.add(id)
    true
  })

  _ = @covered.all_changes(before.covered, ((id, _), _, _) => {
    ids.add(id)
    true
  })

  ids
}
