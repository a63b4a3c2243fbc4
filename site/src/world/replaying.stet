// Ending one try and beginning the next.
part of world

// Goes back to Monday, as it would have been if the house had always been as it is now.
pub fn World.replay(edit self) {
  claim @winter.home == old @winter.home
  claim identical(@winter, Winter(old @winter.home)) and not @changes.can_undo()
  claim tries.has_ended(old @tried, @tried, old @winter.days)

  @begin_try(copy @winter.home)
}

pub fn World.start_over(edit self) {
  claim identical(@winter, Winter(House {})) and not @changes.can_undo()
  claim tries.has_ended(old @tried, @tried, old @winter.days)

  @begin_try(House {})
}

fn World.begin_try(edit self, home: House) {
  @tried.end(@winter.days)
  (@winter, @changes) = (Winter(home), History(home))
  @settle_after_jump()
}
