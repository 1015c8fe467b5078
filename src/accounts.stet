// Signing up, logging in, listing your languages and leaving.
import json { Json }
import server/account
import server/http { Anyone, NoLimit, Request, Response, SignedIn }
import server/members
import server/rules
import server/verbs { Verbs }
import ./leaving
import ./profile { Profile, Varieties }
import ./state { database, State }

pub fn add_routes(edit router: http.Router<Text>) {
  router.write("POST /logout", log_out)
  router.read("GET /me/languages", show_languages)
  router.write("PUT /me/languages", set_languages)

  // These hash a password, so they get a longer time limit.
  router.with(members.slow, group => {
    group.write("POST /join", join)
    group.write("POST /login", log_in)
    group.write("DELETE /me", leave)
  })
}

// server/members limits the rate of these two itself.
fn join(_: Anyone<NoLimit>, request: Request) -> Response {
  members.sign_up_by_name(request, database)
}

fn log_in(_: Anyone<NoLimit>, request: Request) -> Response {
  members.log_in_by_name(request, database)
}

fn log_out(caller: SignedIn<Text>, request: Request) -> Response {
  members.log_out(request, caller, database)
}

// Ten minutes after logging in, a member has to send their password to do this.
fn leave(caller: SignedIn<Text>, request: Request) -> Response {
  password = account.password_if_sent(request)
  members.confirm_caller(request, caller, password, database, grace: 600s)

  // Removing the account makes room for the job, which a full server might refuse by itself.
  database.write(request, rules.caller(caller).ignore_idempotency_key(), (state, tx) => {
    leaving.begin(edit state, edit tx)
    members.remove_account(edit tx, caller.id, members.as_self(), database)
    http.empty(204)
  })
}

pub data Languages { understands: Varieties, volunteer: Bool = false }
pub Languages is Json

fn show_languages(caller: SignedIn<Text>) -> Languages { languages_of(database.state(), caller.id) }

pub fn languages_of(state: State, member: Str) -> Languages {
  Profile { understands, is_volunteer } = state.profile_of(member)
  Languages { understands, volunteer: is_volunteer }
}

fn set_languages(caller: SignedIn<Text>, request: Request, languages: Languages) -> Response {
  listed = Profile { understands: languages.understands, is_volunteer: languages.volunteer }
  database.write(request, caller, (state, tx) => {
    state.save_profile(tx.user_id, listed, tx.now)
    http.json_of(200, languages)
  })
}
