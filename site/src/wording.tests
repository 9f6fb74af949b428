import messages
import ./rules/fixtures { monday, span }

with Intl = messages.English {}

test "a range gives both am and pm where its ends differ" {
  for (from, to, written) in [
    (1000, 1300, "10am–1pm"),
    (1100, 1200, "11am–12pm"),
    (2200, 2400, "10pm–12am"),
    (900, 1100, "9–11am"),
    (1200, 1300, "12–1pm"),
    (1400, 1700, "2–5pm"),
    (0, 2400, "12am–12am"),
  ] {
    expect range(span(monday, from, to)) == written
  }
}

test "a range's start is read rightly, if a bare time takes its am or pm from the end" {
  for start in 0..1440 by 30 {
    for end in start + 30..=1440 by 30 {
      (from, some(to)) = range(Span { start, end }).cut_text("–") else panic("it has no dash")
      expect to == clock(end)
      expect if from.ends_with("m") {
        from == clock(start)
      } else {
        from + to[to.size - 2..] == clock(start)
      }
    }
  }
}

test "only a refusal that's about the estimate blames it" {
  expect reason(:too_long(120)) == "The estimate leaves only 2h for this session."
  expect reason(:mark_out_of_range(120)) == "You can record from 0m to 2h for this session."
}
