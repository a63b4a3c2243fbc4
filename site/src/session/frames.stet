// The loop that moves the world on and draws it.
part of session

pub var has_gpu: Bool? = none

// A browser may take its GPU away, as after a long sleep, and then have none for a while.
task find_gpu {
  loop {
    @has_gpu = await gpu.start()
    if @has_gpu == true {
      await gpu.lost()
      @has_gpu = none
    }

    await sleep(2s)
  }
}

pub fn play(canvas: HTMLCanvasElement) {
  var last_frame = await Window.next_frame()
  loop {
    now = await Window.next_frame()
    if @shown.viewpoint.close_up is some(side) {
      pinned = labels.at_eave(@shown.winter, side)
      if measuring.overlay(pinned) is some(overlay) { @shown.set_overlay(overlay) }
    }

    // Frame times are in milliseconds. A hidden tab gets no frames, so the gap is limited.
    @shown.step(F32(min(now - last_frame, 250.0) / 1000.0))
    last_frame = now
    if @has_gpu == true {
      graphics.resize_to_display(canvas)
      @shown.set_aspect(F32(max(canvas.width, 1)) / F32(max(canvas.height, 1)))
      picture.draw(@shown, canvas)
    }
  }
}
