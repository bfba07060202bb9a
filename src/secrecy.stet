// Proves that no reply to a reader depends on a suppressed word. Nothing calls this code.
import error
import ./paging { Wanted }
import ./replies
import ./state { State }

// A refusal is compared too, since it could give a word away as well.
type Outcome<T> = replied(T) | refused(error.Error)

fn outcome<T>(reply: fn() -> T fails error.Error) -> Outcome<T> {
  :replied(reply() catch refusal { return :refused(refusal) })
}

pub fn same_edition(a: State, b: State, title: Str, number: Int?) -> ProofOnly<Bool> fails nothing {
  claim if a.differs_only_in_secrets(b) { result }

  (first, second) = (
    outcome(() => replies.edition(a, title, number)),
    outcome(() => replies.edition(b, title, number)),
  )
  proof_only(identical(first, second))
}

pub fn same_authors(a: State, b: State, title: Str, number: Int?) -> ProofOnly<Bool> fails nothing {
  claim if a.differs_only_in_secrets(b) { result }

  (first, second) = (
    outcome(() => replies.author_list(a, title, number)),
    outcome(() => replies.author_list(b, title, number)),
  )
  proof_only(identical(first, second))
}

pub fn same_comparison(a: State, b: State, title: Str, from: Int, to: Int?) -> ProofOnly<Bool>
    fails nothing {
  claim if a.differs_only_in_secrets(b) { result }

  (first, second) = (
    outcome(() => replies.comparison(a, title, from, to)),
    outcome(() => replies.comparison(b, title, from, to)),
  )
  proof_only(identical(first, second))
}

pub fn same_history(a: State, b: State, title: Str, wanted: Wanted) -> ProofOnly<Bool>
    fails nothing {
  claim if a.differs_only_in_secrets(b) { result }

  (first, second) = (
    outcome(() => replies.history(a, title, wanted)),
    outcome(() => replies.history(b, title, wanted)),
  )
  proof_only(identical(first, second))
}

pub fn same_contribution_list(a: State, b: State, author: Str, wanted: Wanted) -> ProofOnly<Bool> {
  claim if a.differs_only_in_secrets(b) { result }

  (first, second) =
    (replies.contribution_list(a, author, wanted), replies.contribution_list(b, author, wanted))
  spec alike = a.differs_only_in_secrets(b)
  prove if alike {
    first.next == second.next and first.contributions.size == second.contributions.size
  }

  prove if alike {
    every at, entry in first.contributions {
      entry.history == second.contributions[at].history
        and entry.title == second.contributions[at].title
    }
  }

  prove every at, entry in first.contributions {
    if alike { entry.summary == second.contributions[at].summary }
  } by {
    if a.contributions.row(entry.history.value.contribution) is some(made) {
      same_redaction(a, b, made.article, made.edition)
    }
  }

  proof_only(identical(first, second))
}

pub fn same_article_list(a: State, b: State, wanted: Wanted) -> ProofOnly<Bool> fails nothing {
  claim if a.differs_only_in_secrets(b) { result }

  (first, second) =
    (outcome(() => replies.article_list(a, wanted)), outcome(() => replies.article_list(b, wanted)))
  proof_only(identical(first, second))
}

proof fn same_redaction(a: State, b: State, article: Text, number: Int) {
  claim if a.differs_only_in_secrets(b)
      and a.redacted(article, number) returns ours
      and b.redacted(article, number) returns theirs {
    identical(ours, theirs)
  }
}
