// The route that tells a volunteer what to record next.
import error
import json { Json }
import server/http { Request, SignedIn }
import server/verbs { Verbs }
import ./planner { Planner, Suggestion, rank }
import ./state { database, State }
import ./views { PageSize, RecordingView }

pub fn add_routes(edit router: http.Router<Text>) {
  // This looks at every tip, so in a large store it may run long, behind other requests.
  router.with(
    http.Options { slow: :cut },
    group => group.read("GET /suggestions", list_suggestions),
  )
}

data Wanted is http.Query { limit: PageSize = 20 }

data SuggestionView {
  source: RecordingView,
  record_in: Text,
  reach: Int,
  direct: Int,
  two_step: Int,
}

data Suggestions is Json { suggestions: List<SuggestionView> }

fn list_suggestions(caller: SignedIn<Text>, request: Request, wanted: Wanted) -> Suggestions {
  database.read(request, state => {
    best = ranked_for(state, caller.id)
    Suggestions { suggestions: best.first_items(wanted.limit).map(each => view(state, each)) }
  })
}

fn ranked_for(state: State, member: Str) -> List<Suggestion> {
  profile = state.profile_of(member)
  if not profile.is_volunteer {
    fail error.forbidden("first volunteer, by PUT /me/languages", code: "not_volunteer")
  }

  var planner = Planner(state.profiles.all().values()), found = List<Suggestion>()
  for row in state.tips.all() {
    found.append(planner.suggest(row.key(), row.value(), profile.understands))
  }

  rank(edit found)
  found
}

fn view(state: State, suggestion: Suggestion) -> SuggestionView {
  Suggestion { tip, source, variety, reach, .. } = suggestion
  SuggestionView {
    source: views.recording(tip, source, state.recording(tip, source)),
    record_in: variety,
    reach: reach.total,
    direct: reach.direct,
    two_step: reach.total - reach.direct,
  }
}
