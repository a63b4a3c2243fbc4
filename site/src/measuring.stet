// Measures the words that the page lays over the picture. Their sizes depend on the window, the
// font and what they say, so only the page knows them.
import page
import shading { vec2 }
import ./labels { Label }
import ./scene/camera { Area, Obstacles }
import ./viewpoint { Overlay }

pub fn overlay(pinned: [Label]) -> Overlay? {
  whole = try page.rect(".picture")
  var label_sizes: labels.Sizes = Map()
  for label in pinned {
    pin = area_of(".pin[data-subject={label.subject.name}]", whole) else continue
    label_sizes[label.subject] = vec2(pin.right - pin.left, pin.bottom - pin.top)
  }

  obstacles = Obstacles {
    story: try area_of(".notice", whole),
    ledger: try area_of(".ledger", whole),
    floor: (try area_of(".viewpoints", whole)).top,
  }

  Overlay { obstacles, label_sizes }
}

fn area_of(selector: Str, whole: page.Rect) -> Area? {
  box = try page.rect(selector)
  (width, height) = (max(whole.width, 1.0), max(whole.height, 1.0))
  Area {
    left: F32((box.x - whole.x) / width),
    top: F32((box.y - whole.y) / height),
    right: F32((box.x + box.width - whole.x) / width),
    bottom: F32((box.y + box.height - whole.y) / height),
  }
}
