// What the scripts in this folder share: starting the built server, signing in, and its JSON. This
// has no main, so it isn't run as a script itself.
import exec
import json { Json }
import settings
import web

data Login is Json { name: Text, password: Text }
data Joined is Json { token: Text }
data Challenge is Json { rival: Text, size: Text }

pub data Turn { number: Int, seat: Text }
pub data Pair { name: Text, owner: Text, advance: List<Text>? }
pub data Played { at: Moment, by_order: Bool }

pub data Game is Json {
  id: Text,
  status: Text,
  turn: Turn?,
  pairs: List<Pair>,
  moves: List<Played>,
}

pub data Move is Json { turn: Int, pair: Text, steps: List<Text> }

// Starts the server with these environment variables, and waits until it says that it's ready.
pub fn start(log: exec.Stdio, take variables: List<exec.EnvVar> = []) -> exec.Child {
  program = settings.program("PROGRAM") else panic("PROGRAM isn't set")
  options = exec.Start {
    output: :pipe,
    error: log,
    settings: variables,
    overrides: exec.any_environment(),
  }

  :started(server) = exec.start(program, options) else panic("the server didn't start")
  if Exec.stream(server, :output)?.next() is none { panic("the server didn't start") }
  server
}

pub fn stop(take server: exec.Child) {
  if exec.stop(server, :term, 10s) is not :exited(0) { panic("the server didn't stop cleanly") }
}

pub fn sign_up(name: Str) -> web.Client { enter("/join", name) }
pub fn log_in(name: Str) -> web.Client { enter("/login", name) }

fn enter(path: Url, name: Str) -> web.Client {
  url = settings.url("URL") else panic("URL isn't set")
  var api = web.Client { site: web.site(url) }
  login = Login { name, password: "a long password" }
  api.auth = web.bearer_from_secret(api.post_json<Joined>(path, json.encode(login)).token, url)
  api
}

pub fn challenge_body(rival: Str, size: Str) -> Text { json.encode(Challenge { rival, size }) }

// `tin` challenges `copper`, who accepts, and then has the first turn.
pub fn start_game(copper: web.Client, copper_name: Str, tin: web.Client, size: Str) -> Game {
  id = tin.post_json<Game>("/games", challenge_body(copper_name, size)).id
  copper.post_json<Game>("/games/{id}/accept", "\{}")
}
