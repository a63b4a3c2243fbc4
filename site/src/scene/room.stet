// The room under the attic, seen as in a doll's house, with the stains on its ceiling.
import gpu
import graphics as g
import shading { Rgb, Rgba, Vec2, abs, exp, floor, fract, noise, smoothstep, srgb, vec2, white }
import ../rules/roof { Side }
import ../rules/stains { Stain }
import ../rules/winter { Winter }
import ./paint { from_nearest, outside_box, over }
import ./plan { ceiling_y, floor_y, wall_x }
import ./shapes
import ./stage { Stage }

// The back wall is smaller than the opening, so that the floor and the ceiling can be seen.
const middle = vec2(0, (floor_y + ceiling_y) / 2)
const opening = vec2(wall_x, (ceiling_y - floor_y) / 2)
const back_wall = opening - vec2(0.24, 0.27)
pub const back_floor_y = middle.y - back_wall.y

pub const window = vec2(2.3, 1.66)
pub const window_half = vec2(0.42, 0.4)

const plaster = srgb(0xf6efe0)
const wallpaper = srgb(0xf1d9a7)
const paneling = srgb(0x5f8f85)
const floorboards = srgb(0xa9713f)
const damp = srgb(0xc08a48)
const tide_mark = srgb(0x74431c)

// A stain is never centered nearer to a wall than this, so that there's room for a pail under it.
pub const farthest_stain_x: F32 = wall_x - 0.36

const least_radius: F32 = 0.2

// How a stain is drawn. It reaches as far as its radius each way, or further if it has to stretch
// to cover a leak.
pub data Blot { center: Vec2, radius: F32, to_west: F32, to_east: F32 }

pub fn blot_of(stain: Stain) -> Blot {
  x = x_under(stain.side, F32(stain.moment) / F32(stain.water))
  (outer, inner) = (x_under(stain.side, F32(stain.first)), x_under(stain.side, F32(stain.last)))
  liters = F32(stain.water) / 1_000_000
  radius = min(least_radius + 0.2 * liters.pow(0.3), 1)

  // The ragged edge can fall short by up to a seventh.
  Blot {
    center: vec2(x, ceiling_y - 0.1),
    radius,
    to_west: max(radius, least_radius + 1.2 * (x - min(outer, inner))),
    to_east: max(radius, least_radius + 1.2 * (max(outer, inner) - x)),
  }
}

fn x_under(side: Side, patch: F32) -> F32 {
  plan.outward(side) * min(plan.eave_x - (patch + 0.5) * plan.patch_width, farthest_stain_x)
}

// East stains are drawn over west ones, and on each side the small over the large, so that a
// neighbor doesn't bury them.
pub fn in_drawing_order(season: Winter) -> List<Stain> {
  claim every stain in result { season.roof(stain.side).stains().has(stain) }

  season.roofs.flat_map(half => half.stains().sorted_by(stain => -stain.water))
}

pub fn draw(edit pass: g.RenderPass, season: Winter, stage: Stage) {
  blots = gpu.Buffer.of(in_drawing_order(season).map(blot_of))
  area = paint.panel(middle - opening, middle + opening)
  pass.draw_quads(
    area,
    :premultiplied,
    quad => quad,
    (pixel, _) => {
      at = pixel.position_2d()
      color_at(at, blots.items(), stage)
    },
  )
}

fn color_at(at: Vec2, blots: [Blot], stage: Stage) -> Rgba {
  surface = stained(surface_at(at, stage), blots, at) * shapes.indoor_light(at, stage)

  // The windows are holes, through which the weather shows.
  outside_window = outside_box(vec2(abs(at.x), at.y) - window, window_half)
  over(white.opaque() * 0.08, surface, stage.cover(-outside_window))
}

fn stained(clean: Rgb, blots: [Blot], at: Vec2) -> Rgb {
  var color = clean
  for blot in blots { color = blot.over(color, at) }
  color
}

fn surface_at(at: Vec2, stage: Stage) -> Rgb {
  // These run from 0 at the back wall to 1 at the opening.
  nearness = ((at - middle).abs() - back_wall) / (opening - back_wall)
  corners = 1 - exp(-abs(max(nearness.x, nearness.y)) * 2.2) * 0.2
  if max(nearness.x, nearness.y) < 0 { return wall_at(at, stage) * corners }
  if nearness.x > nearness.y {
    shrink = back_wall.y / (back_wall.y + nearness.x * (opening.y - back_wall.y))
    return wall_at(vec2(at.x * 2, middle.y + (at.y - middle.y) * shrink), stage) * corners * 0.8
  }

  if at.y > middle.y { return plaster * corners }
  across = at.x / (1 + nearness.y * 0.12)
  board = 0.85 + noise(vec2(floor(across / 0.22 + 0.5) * 5.3, 0.5)) * 0.3
  floorboards * (board * corners * (1 - stage.line(from_nearest(across, 0.22), 0.01) * 0.4))
}

fn wall_at(at: Vec2, stage: Stage) -> Rgb {
  rail_y = back_floor_y + 0.55
  sprig = vec2(from_nearest(at.x + floor(at.y / 0.16 + 0.5) * 0.11, 0.22), from_nearest(at.y, 0.16))
  paper = wallpaper.mix(srgb(0xdcae78), stage.cover(sprig.x + sprig.y * 0.7 - 0.018))
  panels = paneling * (1 - stage.line(from_nearest(at.x, 0.16), 0.012) * 0.25)
  trim = max(stage.line(at.y - rail_y, 0.04), stage.cover(at.y - back_floor_y - 0.07))
  paper.mix(panels, stage.cover(at.y - rail_y)).mix(plaster, trim)
}

// Where a point is from the center, with any stretch taken out.
pub fn Blot.offset_of(self, at: Vec2) -> Vec2 {
  half_width = if at.x < @center.x { @to_west } else { @to_east }
  (at - @center) * vec2(@radius / half_width, 1)
}

// This runs from 0 at a stain's center to 1 at its edge, which goes down the wall in streaks.
fn Blot.reach(self, at: Vec2) -> F32 {
  streaks = 1.7 - noise(vec2(at.x * 11, 0.5)).powi(2) * 1.1
  ragged = 0.85 + noise(at * 7) * 0.25 + noise(at * 23) * 0.06
  (@offset_of(at) * vec2(1, streaks)).length() * ragged / @radius
}

pub fn Blot.covers(self, at: Vec2) -> Bool { @reach(at) < 1 }

pub fn Blot.is_near(self, at: Vec2) -> Bool { @offset_of(at).length() < @radius + 0.1 }

// A stain has a dark ring for each time that it has dried.
fn Blot.over(self, clean: Rgb, at: Vec2) -> Rgb {
  reach = @reach(at)
  rings = smoothstep(0.6, 1, fract(reach * 3)) * (0.3 + reach * 0.5)
  clean.mix(damp.mix(tide_mark, rings), smoothstep(1, 0.97, reach) * (0.62 + rings * 0.4))
}
