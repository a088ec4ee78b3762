// Starts and stops the built server for the scripts. clients.stet talks to it.
import exec
import net
import unix

pub fn check(condition: Bool, what: Str) {
  if not condition { panic("expected {what}") }
}

pub fn start_server(port: net.Port, memory: Setting, isotopes: u8 = 0) -> exec.Child {
  program = Env.get("PROGRAM") else panic("PROGRAM isn't set")
  command = exec.any_program(program, ["--listen", "127.0.0.1:{port}", "--isotopes", "{isotopes}"])
  start = exec.Start {
    output: :pipe,
    error: :inherit,
    settings: [exec.EnvVar { name: "STET_MEMORY", value: memory }],
  }

  :started(server) = exec.start(command, start) else panic("the server didn't start")
  check(Exec.stream(server, :output)?.next() is not none, "the server to start")
  server
}

pub fn stop_server(server: exec.Child, signal: unix.SignalKind, limit: Duration) {
  check(exec.stop(server, signal, limit) is :exited(0), "the server to stop cleanly in {limit}")
}

pub fn with_server(port: net.Port, memory: Setting, isotopes: u8 = 0, scenario: fn()) {
  server = start_server(port, memory, isotopes)
  scenario()
  stop_server(server, :term, 10s)
}
