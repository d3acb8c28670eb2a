// A check of the built server, for what a simulation can't show: real sockets and files.
import exec
import json { Json }
import settings
import web

data Version is Json { name: Text }
data Versions is Json { versions: List<Version> }

// Starts the server, and waits until it says that it's ready.
fn start() -> exec.Child {
  program = settings.program("PROGRAM") else panic("PROGRAM isn't set")
  options = exec.Start { output: :pipe, error: :inherit, overrides: exec.any_environment() }
  :started(server) = exec.start(program, options) else panic("the server didn't start")
  if Exec.stream(server, :output)?.next() is none { panic("the server didn't start") }
  server
}

fn main() {
  url = settings.url("URL") else panic("URL isn't set")
  api = web.Client { site: web.site(url) }
  server = start()
  if not api.get_json<Versions>("/versions").versions.is_empty() { panic("it isn't empty") }
  if exec.stop(server, :term, 10s) is not :exited(0) { panic("the server didn't stop cleanly") }
}
