// Helpers for the scripts that run the built server. A script is run in an empty folder, with the
// program's path in PROGRAM, a free port in PORT, and its address in URL.
import exec
import json { Json }
import settings
import system
import time { Date }
import web

data Session is Json { token: Text }

// Starts the server, and waits until it says that it's ready.
pub fn start(folder: system.Setting = "data") -> exec.Child {
  program = settings.program("PROGRAM") else panic("PROGRAM isn't set")
  options = exec.Start {
    output: :pipe,
    error: :inherit,
    settings: [
      exec.EnvVar { name: "MANAGER_NAME", value: "meg" },
      exec.EnvVar { name: "MANAGER_PASSWORD", value: "a long password" },
      exec.EnvVar { name: "TIME_ZONE", value: "UTC" },
      exec.EnvVar { name: "DATA", value: folder },
    ],
    overrides: exec.any_environment(),
  }

  :started(server) = exec.start(program, options) else panic("the server didn't start")
  if Exec.stream(server, :output)?.next() is none { panic("the server didn't start") }
  server
}

pub fn log_in() -> web.Client {
  url = settings.url("URL") else panic("URL isn't set")
  var api = web.Client { site: web.site(url) }
  session = api.post_json<Session>("/login", `{"name":"meg","password":"a long password"}`)
  api.auth = web.bearer_from_secret(copy session.token, url)
  api
}

pub fn put(api: web.Client, path: Url, body: Str) {
  _ = api.request(path, web.Request { method: "PUT", body: :bytes("application/json", body) })
}

// They all cover every hour, and the lowest is 70 dB.
fn twelve_ceilings() -> Text {
  rest = `,"days":["mon","tue","wed","thu","fri","sat","sun"],"start":"00:00","end":"24:00"}`
  List.filled_by(12, i => `{"ceiling_db":` + "{81 - i}" + rest).join(",")
}

pub fn home(distance_m: Int = 100) -> Text {
  paths = List
    .filled_by(50, i => "\"f{i}\":" + json.object().put("distance_m", distance_m).finish())
    .join(",")
  `{"address":"A home","limit_db":60,"loud_days_per_year":0,"paths":{`
    + paths
    + `},"ceilings":[`
    + twelve_ceilings()
    + "]}"
}

pub fn book(api: web.Client, date: Date, machine: Int, end: Str) -> web.Response {
  send_work(api, "POST", "/bookings", date, machine, end)
}

pub fn send_work(
  api: web.Client,
  method: Str,
  path: Url,
  date: Date,
  machine: Int,
  end: Str,
) -> web.Response {
  body = json.object()
    .put("machine", "m{machine}")
    .put("face", "f{machine % 50}")
    .put("date", "{date}")
    .put("start", "00:00")
    .put("end", end)
    .finish()
  request = web.Request { method, body: :bytes("application/json", body) }
  :response(response) = api.send(path, request) else panic("the server didn't answer")
  response
}

pub fn day(first: Date, offset: Int) -> Date { first.plus_days(offset) else panic("it's a date") }
