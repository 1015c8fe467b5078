// The route that tells a volunteer what to record next.
import json { Json }
import server/http { Request, SignedIn }
import server/verbs { Verbs }
import ./planner { Planner, Suggestion, is_needed, is_right, reach_of }
import ./profile { Profile, Variety }
import ./shortlist { Shortlist, asks_for, has_no_repeats, is_ranked }
import ./state { database, State }
import ./views { PageSize, RecordingView }

pub fn add_routes(edit router: http.Router<Text>) {
  // This looks at every tip, so in a large store it may run long, behind other requests.
  router.with(
    http.Options { slow: :cut },
    group => group.read("GET /suggestions", list_suggestions),
  )
}

data SuggestionsQuery is http.Query { limit: PageSize = 20 }

data SuggestionView {
  source: RecordingView,
  record_in: Text,
  reach: Int,
  direct: Int,
  two_step: Int,
}

data Suggestions is Json { suggestions: List<SuggestionView> }

fn list_suggestions(
  caller: SignedIn<Text>,
  request: Request,
  query: SuggestionsQuery,
) -> Suggestions {
  now = Clock.now()
  database.read(request, state => suggestions_for(state, caller.id, query.limit, now))
}

fn suggestions_for(state: State, member: Str, limit: PageSize, now: Moment) -> Suggestions {
  claim succeeds == (state.profiles.row(member)?.is_volunteer == true)
  claim if succeeds {
    best = best_for(state, member, limit, now)
    result.suggestions.size == best.size
      and every at, each in best { shows_suggestion(result.suggestions[at], state, each) }
  }

  Suggestions { suggestions: best_for(state, member, limit, now).map(each => view(state, each)) }
}

spec fn shows_suggestion(shown: SuggestionView, state: State, suggestion: Suggestion) -> Bool {
  source = state.recording_at(suggestion.tip, suggestion.source) else return false
  views.shows(shown.source, suggestion.tip, suggestion.source, source)
    and shown.record_in == suggestion.variety
    and shown.reach == suggestion.reach.total
    and shown.direct == suggestion.reach.direct
    and shown.direct + shown.two_step == shown.reach
}

// Returns the `limit` suggestions that reach the most new listeners.
fn best_for(state: State, member: Str, limit: PageSize, now: Moment) -> List<Suggestion> {
  spec listed = state.listed_by(member)
  claim succeeds == (state.profiles.row(member)?.is_volunteer == true)
  claim if succeeds {
    result.size <= limit and are_right(result, state, listed, now)
  }

  claim if succeeds { is_ranked(result) }
  claim if succeeds { would_be_accepted(result, state, member) }
  claim if succeeds {
    every each in result { not state.is_held((each.tip, each.variety), now) }
  }

  // If its tip has room for it, a needed retelling is only left out of a full list, in which
  // nothing reaches fewer listeners.
  claim if succeeds {
    every id: Text, variety: Variety {
      if state.tips.row(id) is some(tip)
          and tip.has_room_for_retelling(member)
          and is_needed(members_of(state), tip, state.held_in(id, now), listed, variety)
          and not asks_for(result, id, variety) {
        result.size == limit and every each in result {
          each.reach.total >= reach_of(members_of(state), tip, state.held_in(id, now), variety)
        }
      }
    }
  }

  Profile { understands, is_volunteer } = state.profile_of(member)
  if not is_volunteer { fail views.not_volunteer() }

  var planner = Planner(state.profiles.all().values()), found = Shortlist(limit)
  for row in state.tips.all() {
    invariant planner.audience.members == members_of(state) and found.limit == limit

    // What's found is right and complete for the tips so far, and has nothing of the tips to come.
    invariant are_right(found.best, state, listed, now)
      and would_be_accepted(found.best, state, member)
    invariant every each in found.best { not _rest.rows_left().has(each.tip) }
    invariant every id: Text, variety: Variety {
      if state.tips.row(id) is some(tip)
          and tip.has_room_for_retelling(member)
          and is_needed(members_of(state), tip, state.held_in(id, now), listed, variety) {
        _rest.rows_left().has(id)
          or asks_for(found.best, id, variety)
          or found.is_closed_to(reach_of(members_of(state), tip, state.held_in(id, now), variety))
      }
    }

    if not row.value().has_room_for_retelling(member) { continue }
    reserved = state.held_in(row.key(), now)
    offered = planner.suggest(row.key(), row.value(), reserved, understands)

    // Whatever is dropped was ranked by its true reach.
    prove every each in found.best + offered {
      state.tips.row(each.tip) is some(tip)
        and each.reach.total
          == reach_of(members_of(state), tip, state.held_in(each.tip, now), each.variety)
    }

    found.offer_all(offered)

    // Each of this tip's needed retellings was offered, and so is either kept or outranked.
    prove every each in offered {
      asks_for(found.best, row.key(), each.variety)
        or found.is_closed_to(reach_of(members_of(state), row.value(), reserved, each.variety))
    }
  }

  found.best
}

// One list of languages for each member who has saved one.
pub spec fn members_of(state: State) -> [Profile] { state.profiles.entries().map(entry => entry.1) }

// Each is right for the tip that it names, and no retelling is asked for twice.
spec fn are_right(suggestions: [Suggestion], state: State, listed: [Variety], now: Moment) -> Bool {
  has_no_repeats(suggestions) and every each in suggestions {
    state.tips.row(each.tip) is some(tip)
      and is_right(each, members_of(state), tip, state.held_in(each.tip, now), listed)
  }
}

// Nobody is asked for a retelling that its tip would then refuse, for whatever reason.
spec fn would_be_accepted(suggestions: [Suggestion], state: State, member: Str) -> Bool {
  every each in suggestions {
    state.tips.row(each.tip) is some(tip) and tip.refusal_to_retell(each.source, member) is none
  }
}

fn view(state: State, suggestion: Suggestion) -> SuggestionView {
  claim succeeds == (state.recording_at(suggestion.tip, suggestion.source) is not none)
  claim if succeeds { shows_suggestion(result, state, suggestion) }

  Suggestion { tip, source, variety, reach, .. } = suggestion
  SuggestionView {
    source: views.recording(tip, source, state.recording(tip, source)),
    record_in: variety,
    reach: reach.total,
    direct: reach.direct,
    two_step: reach.total - reach.direct,
  }
}
