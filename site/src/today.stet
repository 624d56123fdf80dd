// The player's own date, which keeps up with the clock in a page that's left open.
import locale
import tab
import time
import ./bridge

pub var date = date_at(Clock.now())
pub live number = bridge.of_the_day(@date)

// One long sleep until midnight would be late on a device that had slept too.
task follow_clock {
  run while tab.visible

  loop {
    now = check_clock()
    await sleep(1m - Duration.from_ms(now.ms().floor_mod(60_000)))
  }
}

// Brings the date up to date, and returns the time.
pub fn check_clock() -> Moment {
  now = Clock.now()
  @date = date_at(now)
  now
}

fn date_at(now: Moment) -> time.Date { locale.local_date(now) else time.date(now) }
