// What the scripts here need to start the built server and call it. An account's password is its
// name and " password".
import exec
import json { Json }
import settings
import web

pub type Money = Decimal(2)

data Login is Json { name: Text, password: Text }
data Session is Json { token: Text }

// Starts the server, and waits until it says that it's ready.
pub fn start(writer: Str = "writer") -> exec.Child {
  program = settings.program("PROGRAM") else panic("PROGRAM isn't set")
  options = exec.Start {
    output: :pipe,
    error: :inherit,
    overrides: exec.any_environment(),
    env: [
      exec.Variable { name: "WRITER_NAME", value: writer },
      exec.Variable { name: "WRITER_PASSWORD", value: "{writer} password" },
    ],
  }

  :started(server) = exec.start(program, options) else panic("the server didn't start")
  if Exec.stream(server, :output)?.next() is none { panic("the server didn't start") }
  server
}

pub fn stop(server: exec.Child) {
  if exec.stop(server, :term, 10s) is not :exited(0) { panic("the server didn't stop cleanly") }
}

pub fn log_in(name: Str) -> web.Client { client("/login", name) }

pub fn join_unapproved(name: Str) -> web.Client { client("/join", name) }

fn client(path: Url, name: Str) -> web.Client {
  url = settings.url("URL") else panic("URL isn't set")
  var api = web.Client { site: web.site(url) }
  session = api.post_json<Session>(path, json.encode(Login { name, password: "{name} password" }))
  api.auth = web.bearer_from_secret(copy session.token, url)
  api
}

pub fn put(api: web.Client, path: Url, body: Str) -> web.Response {
  api.request(path, web.Request { method: "PUT", body: :json(body) })
}
