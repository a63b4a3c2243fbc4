// The changes that she has made to the house in this try, so that they can be taken back.
import ./house { House }

// A drag changes the house a step at a time, in one of these places.
pub type Drag = picture | slider

// `earlier` has the house as it stood before each change, oldest first. `open` is the drag that
// made the latest change, for as long as it may add to it.
pub type History {
  pub readonly now: House,
  pub readonly earlier: List<House> = [],
  pub readonly open: Drag? = none,
}
  // Whatever left the house as it was is no change, so each press of Undo does something.
  claim every index in 1..@earlier.size { @earlier[index - 1] != @earlier[index] }
  claim @earlier.last() != @now
  claim @open is none or not @earlier.is_empty()
  claim every method { @first() == old @first() }

// The house that the try began with, which is where undoing every change leads.
pub spec fn History.first(self) -> House { @earlier.first() else @now }

// A deed has left the house like this. That's one more change, or none if the house is as it was.
pub spec fn has_one_more(before: History, after: History, home: House) -> Bool {
  after.now == home
    and after.earlier
      == if home == before.now { before.earlier } else { before.earlier + [before.now] }
}

// A drag has gone on. It's still at most one change, from the house as it was when the drag began.
pub spec fn has_gone_on(before: History, after: History, drag: Drag) -> Bool {
  if before.open != drag {
    return has_one_more(before, after, after.now)
      and (after.now == before.now or after.open == drag)
  }

  if before.earlier.last() == after.now {
    after.earlier + [after.now] == before.earlier and after.open is none
  } else {
    after.earlier == before.earlier and after.open == drag
  }
}

pub fn History.new(home: House) -> History { History { now: home } }

pub fn History.can_undo(self) -> Bool { not @earlier.is_empty() }

// What this drag does from now on is a new change.
pub fn History.begin(edit self, drag: Drag) {
  if @open == drag { @open = none }
}

// She has left the house like this, by a step of a drag or else by a button.
pub fn History.note(edit self, home: House, drag: Drag? = none) {
  claim @now == home
  claim match drag {
    none => has_one_more(old self, self, home)
    some(going) => has_gone_on(old self, self, going)
  }

  if home == @now { return }
  if drag is none or drag != @open {
    @earlier.push(@now)
    @open = drag
  } else if @earlier.last() == home {
    // The drag is back where it began, so it's no change.
    _ = @earlier.pop()
    @open = none
  }

  @now = home
}

pub fn History.undo(edit self) {
  @now = @earlier.pop() else return
  @open = none
}
