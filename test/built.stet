// How the scripts start the built server and call it. PROGRAM is its path.
import exec
import json { Json }
import settings
import web

data Login is Json { name: Text, password: Text }
data Joined is Json { token: Text }
data Languages is Json { understands: List<Text>, volunteer: Bool }

pub data Recording { tip: Text, number: Int, variety: Text, title: Text?, outdated: Bool }
pub Recording is Json

pub const largest_audio = 32 << 20

// Starts the server, and waits until it says that it's ready.
pub fn start(variables: List<exec.EnvVar> = []) -> exec.Child {
  program = settings.program("PROGRAM") else panic("PROGRAM isn't set")
  options = exec.Start {
    output: :pipe,
    error: :inherit,
    settings: variables,
    overrides: exec.any_environment(),
  }

  :started(server) = exec.start(program, options) else panic("the server didn't start")
  if Exec.stream(server, :output)?.next() is none { panic("the server didn't start") }
  server
}

pub fn start_within(memory: Setting) -> exec.Child {
  start([exec.EnvVar { name: "STET_MEMORY", value: memory }])
}

pub fn join(url: Url, name: Str, understands: List<Text>, volunteer: Bool = true) -> web.Client {
  var api = web.Client { site: web.site(url) }
  login = Login { name, password: "a long password" }
  api.auth = web.bearer_from_secret(api.post_json<Joined>("/join", json.encode(login)).token, url)
  languages = json.encode(Languages { understands, volunteer })
  _ = api.request("/me/languages", web.Request { method: "PUT", body: :json(languages) })
  api
}

pub fn upload(api: web.Client, path: Url, audio: [u8]) -> Recording {
  json.decode<Recording>(api.post(path, :bytes("audio/ogg", audio)).body)
}

pub fn relabel(api: web.Client, tip: Str, number: Int, variety: Str, title: Str) -> Recording {
  label = json.object().put("variety", variety).put("title", title).finish()
  request = web.Request { method: "PATCH", body: :json(label) }
  json.decode<Recording>(api.request("/tips/{tip}/recordings/{number}", request).body)
}

// Returns the status that a request with no body gets.
pub fn status(api: web.Client, method: Literal, path: Url) -> Int {
  :response(response) = api.send(path, web.Request { method }) else panic("there was no response")
  response.status
}

// Returns the status that an upload gets, whether or not it's accepted.
pub fn upload_status(api: web.Client, path: Url, audio: [u8]) -> Int {
  sent = api.send(path, web.Request { method: "POST", body: :bytes("audio/ogg", audio) })
  :response(response) = sent else panic("an upload got no response")
  response.status
}
