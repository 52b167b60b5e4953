// Starts the built server with join codes that it has to refuse. A scene can't try an empty one,
// since it takes that for an unset variable.
import exec
import io
import settings
import ./support/built_server { start }

fn options_with(code: Setting) -> exec.Start {
  exec.Start {
    settings: [exec.EnvVar { name: "JOIN_CODE", value: code }],
    overrides: exec.any_environment(),
  }
}

fn saved_files() -> List<(Text, List<u8>)> {
  io.list_names("data").map(name => (Text(name), io.read("data/{name}")))
}

fn main() {
  program = settings.program("PROGRAM") else panic("PROGRAM isn't set")
  server = start(options_with("north-sea-unit-412").settings)
  _ = exec.stop(server, :kill, 0s)

  before = saved_files()
  codes: List<Setting> = ["", "short"]
  for code in codes {
    ended = exec.run(program, options_with(code), timeout: 30s)
    if ended.status is not :exited(2) { panic("a bad code wasn't refused") }
    if not ended.error.contains("16 to 100 ASCII letters") { panic("it didn't say why") }
    if saved_files() != before { panic("it changed its data") }
  }
}
