// The attic: its timbers, its insulation, and its air, which is colored by how warm it is.
import graphics as g
import shading {
  Rgb, Rgba, Vec2, abs, clamp, exp, floor, fract, mix, noise, saturate, sin, smoothstep, srgb,
  transparent, vec2,
}
import ../rules/attic { column_count }
import ../rules/house { Bay, bay_count }
import ../rules/winter { Winter }
import ./paint { from_nearest }
import ./plan { ceiling_y, roof_y, wall_x }
import ./stage { Stage }

pub const bay_width: F32 = 2 * wall_x / F32(bay_count)
pub const floor_y: F32 = ceiling_y + 0.06
pub const layer_thickness: F32 = 0.14
const joist_height: F32 = 0.17

const timber = srgb(0xb98a58)
const wool = srgb(0xf59fb4)
const cold_air = srgb(0x27406b)
const mild_air = srgb(0x5b4150)
const warm_air = srgb(0xc8552b)
const hot_air = srgb(0xffb04a)

pub fn bay_x(bay: Bay) -> F32 { (F32(bay) + 0.5) * bay_width - wall_x }

pub fn bay_at(x: F32) -> Bay { ((x + wall_x) / bay_width).to_int_clamped(0, bay_count - 1) }

// `air` is in degrees, and `loss` is how strongly heat rises through the ceiling, from 0 to 1.
data Column { air: F32, loss: F32 }
Column is vector

data Loft { columns: [Column; column_count], layers: [F32; bay_count] }

fn Loft.new(season: Winter) -> Loft {
  var loft = Loft { columns: [Column { air: 0, loss: 0 }; column_count], layers: [0.0; bay_count] }
  for column in 0..column_count {
    loss = saturate(season.loft.heat_loss(season.home, column) / 170)
    loft.columns[column] = Column { air: season.loft.air[column], loss }
  }

  for bay, layers in season.home.insulation { loft.layers[bay] = F32(layers) }
  loft
}

fn Loft.at(self, x: F32) -> Column {
  position = (x + wall_x) / plan.patch_width - 0.5
  before = @columns[position.to_int_clamped(0, column_count - 1)]
  after = @columns[(position + 1).to_int_clamped(0, column_count - 1)]
  before + (after - before) * fract(position)
}

pub fn draw(edit pass: g.RenderPass, season: Winter, stage: Stage) {
  loft = Loft(season)
  area = paint.panel(vec2(-plan.eave_x, ceiling_y), vec2(plan.eave_x, plan.ridge_y))
  pass.draw_quads(
    area,
    :premultiplied,
    quad => quad,
    (pixel, _) => loft.color_at(pixel.position_2d(), stage),
  )
}

fn Loft.color_at(self, at: Vec2, stage: Stage) -> Rgba {
  if at.y > roof_y(at.x) - 0.02 { return transparent }

  // The space inside the eaves is as cold as the outdoors.
  indoors = smoothstep(0.3, -0.25, abs(at.x) - wall_x)
  here = @at(at.x)
  air = air_color(mix(min(here.air, stage.air), here.air, indoors))
  lit = air * woodwork(at, stage)
    + hot_air * (rising_heat(at, @at(at.x + sway(at, stage)).loss, stage) * indoors)
  with_joists(@with_insulation(lit, at, stage), at, stage).opaque()
}

fn air_color(degrees: F32) -> Rgb {
  cold_air.mix(mild_air, smoothstep(-5, 2, degrees)).mix(warm_air, smoothstep(2, 12, degrees))
}

// The boards of the far gable, with a truss in front of them, as a change in brightness.
fn woodwork(at: Vec2, stage: Stage) -> F32 {
  board = noise(vec2(floor(at.x / 0.2 + 0.5) * 3.1, at.y * 0.8))
  gable = (0.5 + board * 0.22) * (1 - stage.line(from_nearest(at.x, 0.2), 0.012) * 0.45)
  rafter = roof_y(at.x) - at.y - 0.27
  strut = abs(at.y - floor_y - abs(at.x) * 0.62) * 0.85 - 0.045
  truss = min(min(rafter, strut), abs(at.x) - 0.055)
  shadow = 1 - exp(-max(truss, 0) * 22) * 0.45
  mix(gable * shadow, 1.05 + noise(at * 14) * 0.15, stage.cover(truss))
}

// Warm air wavers more as it gets higher.
fn sway(at: Vec2, stage: Stage) -> F32 {
  sin(at.y * 7 - stage.time * 2.2 + at.x * 2) * 0.05 * saturate((at.y - floor_y) * 2)
}

// Wisps of warm air rise from wherever the ceiling lets heat through.
fn rising_heat(at: Vec2, loss: F32, stage: Stage) -> F32 {
  x = at.x + sway(at, stage)
  lane = floor(x / 0.15 + 0.5)
  pulse = smoothstep(0.45, 0.9, noise(vec2(lane * 7.3, at.y * 2.2 - stage.time * 1.1)))
  wisp = smoothstep(0.02, 0.002, from_nearest(x, 0.15)) * pulse
  loss * loss * (wisp * 0.6 + exp((floor_y - at.y) * 3.5) * 0.3)
}

fn Loft.with_insulation(self, behind: Rgb, at: Vec2, stage: Stage) -> Rgb {
  layers = @layers[bay_at(at.x)]
  if layers == 0 or abs(at.x) > wall_x { return behind }

  // Each batt is a pillow between two joists, with the looping line of a builder's drawing on it.
  height = at.y - floor_y
  layer = clamp(floor(height / layer_thickness), 0, layers - 1)
  from_middle = vec2(at.x - bay_x(bay_at(at.x)), height - (layer + 0.5) * layer_thickness)
  fluff = (noise(at * 38) - 0.5) * 0.016
  outside =
    paint.outside_box(from_middle, vec2(bay_width / 2, layer_thickness / 2 + 0.004), 0.05) + fluff
  loops = smoothstep(0.03, 0, abs(from_middle.y - sin(at.x * 63) * 0.04))
  color = wool * (0.78 + from_middle.y * 2.6 + noise(at * 60) * 0.14 - loops * 0.14)
  behind.mix(color, stage.cover(outside))
}

fn with_joists(behind: Rgb, at: Vec2, stage: Stage) -> Rgb {
  joist = max(from_nearest(at.x, bay_width) - 0.026, at.y - floor_y - joist_height)
  behind.mix(timber, stage.cover(max(joist, abs(at.x) - wall_x - 0.1)))
}
