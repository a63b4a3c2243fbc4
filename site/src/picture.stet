// Draws the world, from far to near.
import browser
import graphics as g
import shading { black }
import ./rules/weather { minutes_per_day }
import ./scene/cracks
import ./scene/eaves
import ./scene/figure
import ./scene/flakes
import ./scene/furniture
import ./scene/land
import ./scene/leaks
import ./scene/loft
import ./scene/profile { Profile }
import ./scene/roofing
import ./scene/room
import ./scene/shapes
import ./scene/stage { Stage }
import ./scene/tracing
import ./scene/vents
import ./scene/walls
import ./world { World }

pub fn draw(shown: World, canvas: HTMLCanvasElement) {
  frame = g.Frame.new(canvas)
  camera = shown.viewpoint.camera()
  stage = stage_of(shown, camera.size.x / F32(frame.width))
  frame.render_to_screen(black, (edit pass) => {
    pass.camera = camera
    pass.fill(pixel => land.color_at(pixel.position_2d(), stage))
    flakes.draw(edit pass, stage)
    draw_house(edit pass, shown, stage)
    roofing.draw(edit pass, Profile(shown.winter, shown.unswept()), stage)
    for half in shown.winter.roofs { shapes.draw(edit pass, cracks.of(half), :glowing, stage) }
    draw_eaves(edit pass, shown, stage)
    shapes.draw(edit pass, vents.hardware(shown.winter.home), :outdoors, stage)
    shapes.draw(edit pass, vents.drafts(shown.winter.home, stage.time), :glowing, stage)
    draw_homeowner(edit pass, shown, stage)
    if shown.trace.strength > 0 and shown.trace.latest_stain(shown.winter) is some(stain) {
      tracing.draw(edit pass, stain, shown.trace.strength, stage)
    }
  })
}

fn draw_homeowner(edit pass: g.RenderPass, shown: World, stage: Stage) {
  lighting: shapes.Lighting = if shown.owner.chore is :raking(_) { :outdoors } else { :indoors }
  shapes.draw(
    edit pass,
    figure.of(shown.owner, shown.winter, clock(shown.playback.time)),
    lighting,
    stage,
  )
}

fn draw_eaves(edit pass: g.RenderPass, shown: World, stage: Stage) {
  spikes = eaves.spikes(shown.winter, shown.playback.unspent) + shown.falling.spikes()
  eaves.draw_icicles(edit pass, spikes, stage)
  eaves.draw_heaps(edit pass, shown.winter, shown.unswept(), stage)
  shapes.draw(edit pass, shown.falling.shapes(), :outdoors, stage)
}

fn draw_house(edit pass: g.RenderPass, shown: World, stage: Stage) {
  home = shown.winter.home
  shapes.draw(edit pass, walls.chimney(home, stage.time), :outdoors, stage)
  room.draw(edit pass, shown.winter, stage)
  furnishings = furniture.all(home, stage.time) + furniture.clock(minute_of_day(shown))
  shapes.draw(edit pass, furnishings, :indoors, stage)
  shapes.draw(edit pass, furniture.flames(home, stage), :glowing, stage)
  loft.draw(edit pass, shown.winter, stage)
  shapes.draw(edit pass, walls.shell(), :outdoors, stage)
  for half in shown.winter.roofs {
    shapes.draw(edit pass, leaks.of(half, stage.time), :glowing, stage)
  }
}

fn minute_of_day(shown: World) -> F32 {
  F32(shown.winter.minute.floor_mod(minutes_per_day)) + shown.playback.unspent
}

// An animation's clock starts over every hour, so that an F32 can keep it smoothly.
fn clock(seconds: F64) -> F32 { F32(seconds % 3600.0) }

fn stage_of(shown: World, pixel: F32) -> Stage {
  Stage(shown.winter.sky(), minute_of_day(shown), clock(shown.playback.unpaused_time), pixel)
}
