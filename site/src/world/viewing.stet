// Where she looks.
part of world

pub fn World.look_at(edit self, close_up: Side?) { @viewpoint.close_up = close_up }

pub fn World.set_aspect(edit self, aspect: F32) { @viewpoint.aspect = aspect }

pub fn World.set_overlay(edit self, take overlay: Overlay) { @viewpoint.overlay = overlay }

// A view that moved would drag her tool with it. A stain isn't dragged, and its trace needs the
// whole house at once.
fn World.holds_view(self) -> Bool {
  @grip is some(grip) and (grip.target is not :stain(_) or @viewpoint.close_up is not none)
}
