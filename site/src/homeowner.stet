// The homeowner, who goes wherever the viewer is working, and otherwise keeps an eye on the leak.
import shading { Vec2, clamp, saturate, sign, vec2 }
import ./rules/roof { Roof }
import ./rules/slope { patch_count }
import ./rules/winter { Winter }
import ./scene/furniture
import ./scene/loft
import ./scene/plan
import ./scene/room
import ./targets { Target }

// Each number says how far east the stain or the work is.
pub type Chore = resting | wondering(F32) | adjusting | laying(F32) | raking(F32)

const walking_speed: F32 = 1.5
const lingering_seconds: F32 = 2.5

// `at` is where her feet are. `presence` fades her out and in when she changes floors.
pub type Homeowner {
  pub readonly chore: Chore = :wondering(-room.farthest_stain_x),
  pub readonly at: Vec2 = spot_for(:wondering(-room.farthest_stain_x)),
  pub readonly presence: F32 = 1,
  errand: Chore = :resting,
  errand_seconds: F32 = 0,
}

pub fn Homeowner.new() -> Homeowner { Homeowner {} }

fn spot_for(chore: Chore) -> Vec2 {
  room_y = plan.floor_y + 0.07
  match chore {
    :resting => vec2(furniture.sofa_x - 0.3, room_y)
    :wondering(x) => vec2(x - sign(x) * 0.52, room_y)
    :adjusting => vec2(furniture.dial.x - 0.48, room_y)
    :laying(x) => vec2(clamp(x * 0.72, -2.2, 2.2), loft.floor_y + 0.17)
    :raking(x) => plan.on_side(plan.side_of(x), plan.eave_x + 0.42, 2.45)
  }
}

// Sends her to whatever the viewer has hold of.
pub fn Homeowner.attend(edit self, target: Target, x: F32) {
  @errand = match target {
    :stain(_) => :wondering(clamp(x, -room.farthest_stain_x, room.farthest_stain_x))
    :thermostat => :adjusting
    :bay(_) => :laying(x)
    :snow | :dam => :raking(clamp(x, -plan.eave_x, plan.eave_x))
    :vent(_) | :icicle | :nothing => return
  }

  @errand_seconds = lingering_seconds
}

fn greatest_excess(half: Roof) -> Int {
  List.filled_by(patch_count, patch => half.excess(patch)).max() else panic("a roof has patches")
}

fn Homeowner.wanted(self, season: Winter) -> Chore {
  if @errand_seconds > 0 { return @errand }
  worst = season.roofs.max_by(greatest_excess) else return :resting
  stain = worst.stains().first_where(stain => worst.drips_from(stain)) else return :resting
  :wondering(room.blot_of(stain).center.x)
}

pub fn Homeowner.step(edit self, season: Winter, seconds: F32) {
  wanted = @wanted(season)
  @errand_seconds -= seconds

  // She walks along a floor, but can't walk to another, or from one ladder to the other.
  spot = spot_for(wanted)
  can_walk = spot.y == @at.y and (wanted is not :raking(_) or spot == @at)
  @presence = saturate(@presence + seconds * (if can_walk { 8 } else { -12 }))
  if can_walk {
    stride = seconds * walking_speed * (if @errand_seconds > 0 { 3 } else { 1 })
    @at.x = if (spot.x - @at.x).abs() < stride {
      spot.x
    } else {
      @at.x + sign(spot.x - @at.x) * stride
    }

    @chore = wanted
  } else if @presence == 0 {
    (@at, @chore) = (spot, wanted)
  }
}

// -1 or 1 while she's on her way west or east, and 0 once she's there.
pub fn Homeowner.heading(self) -> F32 { sign(spot_for(@chore).x - @at.x) }
