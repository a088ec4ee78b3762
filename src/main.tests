// The server's options and exit codes.
import server/scenarios
import ./scenes { ammoniated, send, sodiated, with_server }

test "the tolerance and the window are options" with scenarios {
  with_server("--ppm 10 --window 1.5s", () => {
    _ = send("station", "{sodiated}FEATURE h 181.072464 1 61.5 100\n{ammoniated}")
    members = send("analyst", "GROUP na\n").lines()[1..].map(line => copy line.words().list()[1])
    expect members == ["na", "h"]
  })
}

test "a tolerance or a window beyond its limits is refused" with scenarios {
  with_server(() => {
    option = each("--ppm 1001", "--ppm=-1", "--ppm 2.5", "--window 3600001ms", "--window 1500us")
    expect scenarios.run_command("--listen 127.0.0.1:8091 {option}").exit_code == 2
  })
}

test "the widest tolerance and window are accepted" with scenarios {
  with_server("--ppm 1000 --window 1h", () => {
    expect send("analyst", "STATUS\n").contains(" ppm=1000 window=3600.000 ")
  })
}

test "--isotopes may be a whole number up to 5, and nothing else" with scenarios {
  with_server("--isotopes 5", () => {
    expect send("analyst", "STATUS\n").ends_with(" isotopes=5\n")
    value = each("6", "-1", "x", "1.5", "256")
    expect scenarios.run_command("--listen 127.0.0.1:8091 --isotopes {value}").exit_code == 2
  })
}

test "a server whose port is taken exits with 1" with scenarios {
  with_server(() => {
    expect scenarios.run_command("--listen 127.0.0.1:8090").exit_code == 1
  })
}
