// The route that compares the batches at which a changeover could start.
import error
import json { Json }
import server/http { Request, SignedIn }
import server/verbs { Verbs }
import ./access
import ./comparison { Comparison, StartReport }
import ./factory
import ./listing { PageSize }

pub fn add_routes(edit router: http.Router<Text>) {
  router.read("GET /changeovers/:id/starts", compare)
}

data StartsQuery is http.Query { skip: Size = 0, limit: PageSize = 20 }
data Starts is Json { total: Int, starts: List<StartReport> }

fn compare(caller: SignedIn<Text>, request: Request, id: Str, query: StartsQuery) -> Starts {
  today = factory.date_at(Clock.now())
  access.read(request, caller, state => {
    found = error.found(state.changeovers.get(id))
    found.check_undecided()
    (plan, candidate) = (state.plan(), state.candidate(id, found))
    comparison = Comparison(plan, candidate, today)
    ranking = comparison.ranking()
    shown = ranking[min(query.skip, ranking.size)..].first_items(query.limit)
    Starts { total: ranking.size, starts: shown.map(at => comparison.start_at(at).report()) }
  })
}
