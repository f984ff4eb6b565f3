// Puts a page's picture on the screen. On a large terminal a picture takes longer to paint than a
// held key takes to repeat, so it's painted once after each burst of keys, and not for every key.
import colors { ColorSupport }
import extra/term_ui as ui
import extra/tui { Frame }
import ./picture { Picture }

pub const paint_delay = 1ms

pub type Easel {
  pub readonly palette: ColorSupport,
  painted: Frozen<Frame>,
  is_waiting: Bool = false,
}

pub fn Easel.new(palette: ColorSupport) -> Easel {
  Easel { palette, painted: Frozen.of(Frame((0, 0))) }
}

pub fn Easel.watch_keys(edit self) {
  ui.intercept_keys(_ => {
    @is_waiting = true
    false
  })

  if @is_waiting and ui.after("paint", paint_delay) { @is_waiting = false }
}

pub fn Easel.show(edit self, picture_for: fn(Frame) -> Picture) {
  ui.canvas((edit frame) => {
    if @is_waiting { return frame.put_frame(0, 0, @painted.value) }
    picture = picture_for(frame)
    picture.draw(edit frame, @palette)
    @painted = Frozen.of(frame)
  })
}
