// Plays everyone's walk out, for the run that's shown.
import ../drawing/walkers
import ./document
import ./review

// A square goes by this often, whatever the scale.
const milliseconds_per_square = 110.0

pub var is_playing = false
pub var millimeters = 0

pub live still_walking = count_inside(@millimeters)

fn count_inside(walked: Int) -> Int {
  run = document.report.run(review.blocked)
  walkers.after(walked, document.report.site, run).sum(crowd => crowd.size)
}

pub fn toggle() {
  @millimeters = 0
  @is_playing = not @is_playing
}

task play {
  run while @is_playing
  restart on review.blocked, document.current

  @millimeters = 0
  var squares = 0.0, last_frame = await Window.next_frame()
  while @still_walking > 0 {
    now = await Window.next_frame()

    // A hidden tab gets no frames, so a long gap counts as a short one.
    squares += min(now - last_frame, 100.0) / milliseconds_per_square
    last_frame = now
    @millimeters =
      (squares * F64(document.current.scale.millimeters)).to_int_clamped(0, Int.max_value())
  }

  await sleep(600ms)
  toggle()
}
