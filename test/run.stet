// Tries the built server, for what a simulation can't show: real sockets and files, and speed.
import exec
import json { Json }
import settings
import web

data Session is Json { token: Text }
data Audit is Json { id: Text }

// Starts the server, and waits until it says that it's ready.
fn start() -> exec.Child {
  program = settings.program("PROGRAM") else panic("PROGRAM isn't set")
  options = exec.Start {
    output: :pipe,
    error: :inherit,
    env: [
      exec.Variable { name: "SUPERVISOR_NAME", value: "sue" },
      exec.Variable { name: "SUPERVISOR_PASSWORD", value: "a long password" },
    ],
    overrides: exec.any_environment(),
  }

  :started(server) = exec.start(program, options) else panic("the server didn't start")
  if Exec.stream(server, :output)?.next() is none { panic("the server didn't start") }
  server
}

fn log_in(name: Str) -> web.Client {
  url = settings.url("URL") else panic("URL isn't set")
  login = json.object().put("name", name).put("password", "a long password").finish()
  token = web.Client { site: web.site(url) }.post_json<Session>("/login", login).token
  web.Client { site: web.site(url), auth: web.bearer_from_secret(copy token, url) }
}

fn main() {
  server = start()
  plan = `{"period":"2026","target_margin_cents":0,"bands":[{"from_cents":0,"sample":2},{"from_cents":1,"sample":2}]}`
  _ = log_in("sue").post_json<Audit>("/audits", plan)
  if exec.stop(server, :term, 10s) is not :exited(0) { panic("the server didn't stop cleanly") }
}
