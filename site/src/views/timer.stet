import icons { Icon }

// A silent countdown. It goes by the clock, since a phone stops a page's timers while it's locked.
pub view Timer(minutes: Int, ends_at: Moment?, on.set: Moment?) {
  var now = Clock.now()

  // If another tab starts the timer, `now` is behind until the first tick.
  live seconds_left =
    ends_at.map(end => max(0, min(60 * minutes, (end - @now).ms().ceil_div(1000))))

  fn start() {
    @now = Clock.now()
    on.set(@now + 1m * minutes)
  }

  task tick {
    run while (@seconds_left else 0) > 0

    loop {
      await sleep(250ms)
      @now = Clock.now()
    }
  }

  <div class="row">
    <button type="button" on.click={if ends_at is none { start() } else { on.set(none) }}>
      <Icon name={icons.timer}/>
      if ends_at is none { "Count down {minutes} minutes" } else { "Reset" }
    </button>
    match @seconds_left {
      none => {}
      some(0) => <strong class="success" role="alert">"Time’s up."</strong>
      some(left) => <strong class="number" role="timer">
        "{left / 60}:{(left % 60).zero_pad(2)}"
      </strong>
    }
  </div>
}
