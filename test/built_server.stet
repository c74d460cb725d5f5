// What the scripts share, to start and stop the built server and sign in to it.
import exec
import json { Json }
import settings
import system { Setting }
import unix
import web

data Session is Json { token: Text }

// Starts the server, and waits until it says that it's ready.
pub fn start(folder: Setting = "data", memory_mib: Int? = none) -> exec.Child {
  program = settings.program("PROGRAM") else panic("PROGRAM isn't set")
  var variables: List<exec.EnvVar> = [
    exec.EnvVar { name: "SUPERVISOR_NAME", value: "supervisor" },
    exec.EnvVar { name: "SUPERVISOR_PASSWORD", value: "a long password" },
    exec.EnvVar { name: "DATA", value: folder },
  ]
  if memory_mib is some(size) {
    variables.push(exec.EnvVar { name: "STET_MEMORY", value: system.any_setting("{size}M") })
  }

  options = exec.Start {
    output: :pipe,
    error: :discard,
    overrides: exec.any_environment(),
    settings: variables,
  }

  :started(server) = exec.start(program, options) else panic("the server didn't start")
  if Exec.stream(server, :output)?.next() is none { panic("the server didn't start") }
  server
}

pub fn kill(server: exec.Child) { _ = exec.stop(server, :kill, 0s) }

pub fn stop_cleanly(server: exec.Child) {
  // On Windows, :term is a kill.
  stopped = exec.stop(server, :term, 10s)
  if stopped is not :exited(0) and Process.system() is not :windows {
    panic("the server didn't stop cleanly")
  }
}

pub fn log_in(name: Str) -> web.Client {
  url = settings.url("URL") else panic("URL isn't set")
  var api = web.Client { site: web.site(url), timeout: 5m }
  login = json.object().put("name", name).put("password", "a long password").finish()
  api.auth = web.bearer_from_secret(copy api.post_json<Session>("/login", login).token, url)
  api
}

pub fn hire(supervisor: web.Client, name: Str, role: Str) -> web.Client {
  member = json.object().put("name", name).put("password", "a long password").put("role", role)
  _ = supervisor.post("/members", :json(member.finish()))
  log_in(name)
}
