// The present minute, by the device's own clock.
import tab
import ./rules/wall_clock { WallMinute }

pub var now = read_clock()

// Timers stop while a device sleeps, so this also reads the clock each time that the page is shown.
task follow_the_clock {
  run while tab.visible

  loop {
    catch_up()
    await sleep(1s)
  }
}

pub fn catch_up() { @now = read_clock() }

fn read_clock() -> WallMinute {
  Clock.now().ms().floor_div(60_000) + Window.utc_offset_minutes()
}
