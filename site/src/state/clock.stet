// The present minute on the student's own clock.
import locale
import ../rules/spans { Minute, day_of }

pub var now: Minute = read_clock()
pub live today = day_of(@now)

fn read_clock() -> Minute {
  moment = Clock.now()
  offset = locale.utc_offset(moment) else panic("the browser doesn't know its own time zone")
  (moment + offset).ms() / 1m.ms()
}

task keep_time {
  loop {
    await sleep(1m - Duration.from_ms(Clock.now().ms() % 1m.ms()))
    @now = read_clock()
  }
}

// Timers stop while a device sleeps.
task catch_up {
  loop {
    await Window.wait_for(["focus", "visibilitychange"])
    @now = read_clock()
  }
}
