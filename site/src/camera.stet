// Which part of the session is in view.
import ./desk
import ./drawing/spans { Span }

const glide_millis = 350.0

var zoomed: Span? = none

pub live whole = spans.whole(desk.trace.session)
pub live span = @zoomed else @whole
pub live can_zoom_in = @span.length() > spans.shortest
pub live can_zoom_out = @span != @whole

pub fn reset() {
  glide_to.stop()
  @zoomed = none
}

pub fn follow(grabbed: F64, dropped: F64, scale: F64) {
  glide_to.stop()
  @zoomed = @span.moved(grabbed, dropped, scale, @whole)
}

pub fn zoom_by(scale: F64) { glide_to(@span.moved(0.5, 0.5, scale, @whole)) }

pub action glide_to(wanted: Span) {
  restart if running

  (start, goal) = (@span, wanted.kept_within(@whole))
  if not Window.matches_media("(prefers-reduced-motion: reduce)") {
    began = await Window.next_frame()
    var left = 1.0
    while left > 0.0 {
      @zoomed = start.toward(goal, 1.0 - left * left * left)
      left = 1.0 - (await Window.next_frame() - began) / glide_millis
    }
  }

  @zoomed = goal
}
