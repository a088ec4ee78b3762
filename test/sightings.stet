// Times the built server on thousands of sightings of the same few ions.
import net
import settings
import tasks
import ./clients { exchange }
import ./harness { check, with_server }

// Glucose and its second heavy peak, with the first one missed. Every `stride`th pair states what
// it is.
fn missed_parent(port: net.Port, stride: Size, groups: [Text]) {
  lines = List.filled_by(3000, at => {
    (light, heavy) = if at % stride == 0 { (" [M+H]+", " [M+H]+/13C2") } else { ("", "") }
    "FEATURE a{at} 181.070664 1 60 {1_000_000 - at}{light}\n"
      + "FEATURE b{at} 183.077374 1 60 {5000 - at}{heavy}\n"
  })

  replies = tasks.limit_waits(10s, () => exchange(port, lines.join("")))
  check(replies.last() == "OK 0 revision=6000", "every feature to be answered within 10 s")
  check(exchange(port, "RANGE 0 200\n")[1..] == groups, "the sightings to share their groups")
}

fn late_parent(port: net.Port) {
  count = 10_000
  lines = List.filled_by(count, at => "FEATURE f{at} 182.074019 1 60 {count - at} [M+H]+/13C1\n")
  _ = exchange(port, lines.join(""))
  check(exchange(port, "STATUS\n")[0].contains(" groups=1 "), "one group for all the sightings")

  replies = exchange(port, "FEATURE parent 181.070664 1 60 1000000\nGROUP f0\n")
  check(replies.count(line => line.ends_with("/13C1 180.063388 parent")) == count, "all to join")
}

fn main() {
  port = settings.port("PORT") else panic("PORT isn't set")
  with_server(port, "1G", isotopes: 2, () => {
    missed_parent(port, 1, ["GROUP a0 180.063388 60.000 6000"])
  })

  with_server(port, "1G", isotopes: 2, () => {
    missed_parent(port, 2, ["GROUP a0 180.063388 60.000 4500", "GROUP b1 182.070098 60.000 1500"])
  })

  with_server(port, "1G", isotopes: 1, () => late_parent(port))
}
