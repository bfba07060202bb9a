// The routes for readers, who needn't sign in.
import error
import json { Json }
import server/http { Anyone, Request, WithSlashes }
import server/verbs { Verbs }
import ./credits { ContributionId }
import ./state { database }
import ./titles

pub fn add_routes(edit router: http.Router<Text>) { router.read("GET /articles/:title*", show) }

data PassageView { text: Text, contribution: ContributionId, author: Text }
data EditionView is Json { title: Text, edition: Int, text: Text, passages: List<PassageView> }

fn show(_: Anyone, request: Request, title: WithSlashes) -> EditionView {
  database.read(request, state => {
    key = titles.key(title.text)
    article = error.found(state.articles.get(key))
    passages = state.unredacted(key, article.latest)
    EditionView {
      title: article.title,
      edition: article.latest,
      text: credits.text_of(passages),
      passages: passages.map(passage => PassageView {
        text: passage.text,
        contribution: passage.origin,
        author: state.author_of(passage.origin),
      }),
    }
  })
}
