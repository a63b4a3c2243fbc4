// The changes that she has made to the house in this try, so that they can be taken back.
import ./house { House }

// A drag changes the house a step at a time, in one of these places.
pub type Drag = picture | slider

// `earlier` has the house as it stood before each change, oldest first. `open` is the drag that
// made the latest change, for as long as it may add to it.
pub type History {
  pub readonly now: House,
  pub readonly earlier: List<House> = [],
  pub readonly open: Drag? = none,
}

pub fn History.new(home: House) -> History { History { now: home } }

pub fn History.can_undo(self) -> Bool { not @earlier.is_empty() }

// What this drag does from now on is a new change.
pub fn History.begin(edit self, drag: Drag) {
  if @open == drag { @open = none }
}

// She has left the house like this, by a step of a drag or else by a button.
pub fn History.note(edit self, home: House, drag: Drag? = none) {
  if home == @now { return }
  if drag is none or drag != @open {
    @earlier.push(@now)
    @open = drag
  } else if @earlier.last() == home {
    // The drag is back where it began, so it's no change.
    @undo()
  }

  @now = home
}

pub fn History.undo(edit self) {
  @now = @earlier.pop() else return
  @open = none
}
