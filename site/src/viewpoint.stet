// What she's looking at, and how far the camera has got toward showing it.
import shading { Camera2d, Vec2, saturate }
import ./labels
import ./rules/roof { Side }
import ./rules/winter { Winter }
import ./scene/camera { Framing, Obstacles }

// What the page lays over the picture, as it was last drawn.
pub data Overlay { obstacles: Obstacles = Obstacles {}, label_sizes: labels.Sizes = Map() }

pub type Viewpoint {
  pub close_up: Side? = none,
  // This is the picture's width over its height.
  pub aspect: F32 = 1.6,
  pub overlay: Overlay = Overlay {},
  pub readonly framing: Framing = camera.whole_house,
}

pub fn Viewpoint.new() -> Viewpoint { Viewpoint {} }

pub fn Viewpoint.camera(self) -> Camera2d { @framing.camera(@aspect) }

// Where a place in the world is, from (0, 0) to (1, 1) across the picture.
pub fn Viewpoint.in_picture(self, place: Vec2) -> Vec2 { camera.in_picture(@camera(), place) }

// The place in the world that's under a pointer.
pub fn Viewpoint.place_of(self, pointer: Vec2) -> Vec2 {
  @camera().top_left + pointer * @camera().size
}

pub fn Viewpoint.glide(edit self, season: Winter, seconds: F32) {
  @framing = @framing.toward(@wanted(season), saturate(seconds * 5))
}

fn Viewpoint.wanted(self, season: Winter) -> Framing {
  side = @close_up else return camera.whole_house
  sights = labels.sights(season, side, @overlay.label_sizes)
  camera.close_up(side, sights, @overlay.obstacles, @aspect)
}
