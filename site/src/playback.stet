// Plays the forecast out on the shelves, from opening time to the first restock.
import ./planner

const steps = 60

// How long the shop has been open. At 0 the shelves are full, and show the plan itself.
pub var minutes = 0
pub live last_minute = planner.trading.minutes_between_restocks()

pub action play() {
  restart if running

  if @minutes >= @last_minute { @minutes = 0 }
  while @minutes < @last_minute {
    await sleep(100ms)
    @minutes = min(@minutes + @last_minute.ceil_div(steps), @last_minute)
  }
}

pub fn pause_at(minute: Int) {
  play.stop()
  @minutes = minute
}

// A change to the plan is easiest to see on full shelves.
task refill {
  restart on planner.plan

  pause_at(0)
}
