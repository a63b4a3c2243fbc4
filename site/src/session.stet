// The page's state. Its parts have all that changes it.
import browser
import gpu
import graphics
import shading { Vec2, saturate, vec2 }
import ./labels
import ./measuring
import ./picture
import ./playback { Pace }
import ./rules/house { Thermostat, Vent }
import ./rules/roof { Side }
import ./rules/stains { Stain }
import ./world { World }

part session/buttons, session/frames, session/keyboard, session/pointer

// The world has nothing on the GPU between frames, so it outlasts a GPU that's lost.
pub var shown = World()
pub var is_comparing = false

// While one finger is down the others are ignored, or a tool would sweep from one to the next. The
// space bar counts as a finger.
type Holder = pointer(id: Int) | space_bar

var holder: Holder? = none

// This is where the arrow keys are pointing, until a real pointer takes over.
pub var aim: Vec2? = none
