// Draws the world, from far to near.
import browser
import graphics as g
import shading { black }
import ./rules/weather { minutes_per_day }
import ./scene/land
import ./scene/loft
import ./scene/profile { Profile }
import ./scene/roofing
import ./scene/stage { Stage }
import ./world { World }

pub fn draw(shown: World, canvas: HTMLCanvasElement) {
  frame = g.Frame.new(canvas)
  camera = shown.camera()
  stage = stage_of(shown, camera.size.x / F32(frame.width))
  frame.render_to_screen(black, (edit pass) => {
    pass.camera = camera
    pass.fill(pixel => land.color_at(pixel.position_2d(), stage))
    loft.draw(edit pass, shown.winter, stage)
    roofing.draw(edit pass, Profile(shown.winter), stage)
  })
}

// A shader's clock starts over every hour, so that an F32 can keep it smoothly.
fn stage_of(shown: World, pixel: F32) -> Stage {
  minute_of_day = F32(shown.winter.minute.floor_mod(minutes_per_day)) + shown.unspent
  Stage(shown.winter.sky(), minute_of_day, F32(shown.time % 3600.0), pixel)
}
