// Makes a saved flag's quotations cover their signs. That needs `Scopes`' private tables.
part of scopes

// Adds the signs of `edition`, which contribution `id` made, to a scope from format 4
// or 5. If its quotations no longer fit, as when one left a sign out, each goes with the word
// before it.
pub fn Scopes.cover_signs(edit self, id: ContributionId, edition: Credited) {
  lists = @quotations.get(id) else return
  named: Set<Size>? = some(
    Set.of(quotations.covered_in(edition, id, lists))
  ) catch BadQuotation(_) {
    none
  }

  var signs = List<Size>(), follows_covered = false
  for at, origin in edition.origins {
    if edition.words[at].role is not :sign {
      follows_covered = @covers(origin)
    } else if origin.contribution == id and (named?.has(at) else follows_covered) {
      signs.push(at)
    }
  }

  for (place, sentence) in rows_for(edition, id, signs) { @covered.put((id, place), sentence) }
}
