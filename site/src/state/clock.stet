// The time, for a screen whose figures have to keep up with it.
pub helper ticking() {
  pub var now = Clock.now()

  task keep_time {
    loop {
      await sleep(1s)
      @now = Clock.now()
    }
  }
}
