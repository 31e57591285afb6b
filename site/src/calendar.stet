// Today's date, kept in step with the device.
import ./device { Device }
import ./rules/history { Day }

// The only date that a screen needs. It can lag behind a device that has just woken, so the store
// and the unfinished trip call `catch_up` for whatever they date.
pub var today = Device.today()

pub fn catch_up() -> ignorable Day {
  @today = Device.today()
  @today
}

// The page may be left open overnight. Wherever it is, midnight comes on a whole minute.
task follow_the_date {
  loop {
    await sleep(1m - Duration.from_ms(Clock.now().ms() % 1m.ms()))
    catch_up()
  }
}

// Timers stand still while a device sleeps, and a page that's in front may not be told of its
// waking.
task notice_a_return {
  loop {
    await Window.wait_for([
      "visibilitychange", "focus", "pageshow", "pointerover", "pointerdown", "keydown",
    ])
    catch_up()
  }
}
