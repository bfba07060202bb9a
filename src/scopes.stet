// Keeps which words a flag covers, if it was given quotations. Any other flag covers all of its
// contribution's.
import server/store
import ./credits { ContributionId, Origin }
import ./places { Run }
import ./quotations { Quotations }

// `covered` has places in the contribution's own edition.
pub data Scope { quotations: Quotations, covered: List<Size> }

// Each covered word has a row, so that it can be looked up without reading the others.
pub type Scopes {
  quotations: store.Table<ContributionId, Quotations> = store.Table(),
  covered: store.Table<(ContributionId, Int), ()> = store.Table(),
}

pub Scopes is store.Tables

pub fn Scopes.new() -> Scopes { Scopes {} }

pub fn Scopes.has(self, id: ContributionId) -> Bool { @quotations.has(id) }

pub fn Scopes.quotations_of(self, id: ContributionId) -> Quotations {
  @quotations.get(id) else Quotations {}
}

// Returns whether the flag on this word's contribution covers it, supposing that there is one. Any
// flag covers a word whose place isn't known.
pub fn Scopes.covers(self, origin: Origin) -> Bool {
  if not @has(origin.contribution) { return true }
  place = origin.place else return true
  @covered.has((origin.contribution, place))
}

pub fn Scopes.covers_any(self, run: Run) -> Bool {
  // One look rules out a long run of spared words.
  if @has(run.contribution) and run.place is some(first) {
    rows =
      @covered.all().from((run.contribution, first)).before((run.contribution, first + run.size))
    if rows.count() == 0 { return false }
  }

  for offset in 0..run.size {
    if @covers(run.origin_at(offset)) { return true }
  }

  false
}

pub fn Scopes.set(edit self, id: ContributionId, take scope: Scope?) {
  @quotations.remove(id)
  _ = @covered.remove_range(:under(id))
  Scope { quotations, covered } = take scope else return
  @quotations.put(id, quotations)
  for place in covered { @covered.put((id, place), ()) }
}

pub fn Scopes.is_unchanged_from(self, before: Scopes) -> Bool {
  @quotations.all_changes(before.quotations, (_, _, _) => false)
    and @covered.all_changes(before.covered, (_, _, _) => false)
}

// Returns the contributions whose scopes differ.
pub fn Scopes.changed_from(self, before: Scopes) -> Set<ContributionId> {
  var ids = Set<ContributionId>()
  _ = @quotations.all_changes(before.quotations, (id, _, _) => {
    ids.add(id)
    true
  })

  _ = @covered.all_changes(before.covered, ((id, _), _, _) => {
    ids.add(id)
    true
  })

  ids
}
