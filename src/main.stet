// A store of spoken farm tips and their retellings. NOTES.md lists the rules that must always hold,
// and README.md says what checks each of them.
import cores
import settings
import system
import server/attachments
import server/auth
import server/config
import server/http
import server/members
import server/saved_state
import ./accounts
import ./leaving
import ./listening
import ./privacy
import ./recording
import ./reserving
import ./state { database }
import ./volunteering

fn add_routes(edit router: http.Router<Text>) {
  accounts.add_routes(edit router)
  leaving.add_jobs(edit router)
  listening.add_routes(edit router)
  recording.add_routes(edit router)
  reserving.add_routes(edit router)
  volunteering.add_routes(edit router)
  router.health("/healthz", () => true)
}

fn sign_in(request: http.SignInRequest) -> auth.SignIn<Text> {
  members.identify_caller(request, database.members())
}

fn main() {
  serve(attachments.Options { max_bytes_per_owner: 1 << 30, max_files_per_owner: 100_000 })
}

// `quota` is what each member may store.
fn serve(quota: attachments.Options) {
  system.private_file_modes()  // so that this machine's other users can't read what it saves
  host = settings.host("HOST") else "127.0.0.1"
  port = settings.port("PORT") else 8080
  http_config = http.Config { max_body: 65_536, logged_params: ["id", "number"] }

  // Check the settings first, since opening the data may upgrade it, and that can't be undone.
  http_config.validate(host)
  with saved_state.Store = database.open(saved_state.Options { files: quota }) {
    cores.each(config.core_count(port), _ => {
      http.serve(
        host,
        port,
        http_config,
        sign_in,
        http.coded_errors,
        add_routes,
        store: database.upkeep(),
      )
    })
  }
}
