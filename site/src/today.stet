// The date by the device's own clock.
import time { Date }

pub var date = read_clock()

// The clock can jump, as it does when a laptop wakes, so this looks at the start of every minute.
task follow_the_clock {
  loop {
    await sleep(1m - Duration.from_ms(Clock.now().ms().floor_mod(60_000)))
    catch_up()
  }
}

fn read_clock() -> Date { time.date(Clock.now() + 1m * Window.utc_offset_minutes()) }

// Whatever is decided by the date asks here, in case the device has only just woken.
pub fn catch_up() -> ignorable Date {
  @date = read_clock()
  @date
}
