// What may come next in a history.
part of entries

// Whether this entry carries on from the one before it, with no unit lost or counted twice. It
// doesn't call the methods of Account that made the entry, so that it can't share their mistakes.
// Only claims use it, but it's ordinary code so that it can be tested.
pub fn Entry.follows(self, previous: Entry?) -> Bool {
  earlier = previous else return @is_fresh_installation()
  was = earlier.account
  now = @account
  units = i128(now.total) - was.total
  earlier.date <= @date and match @event {
    :installed => false
    :reading(reading, units_used) => turns_by(was.face, units, reading.face)
      and (units >= 0 and reading.face.value >= was.face.value) == (reading.movement is :forward)
      and (units < 0) == (reading.movement is :backwards)
      and units_used == was.carried + units
      and now.meter == was.meter
      and now.face == reading.face
      and @is_sighting()
      and @leaves_nothing_open()
    :estimate(face) => units == 0
      and (now.meter, now.face, now.seen_on, now.carried)
        == (was.meter, was.face, was.seen_on, was.carried)
      and now.estimated is some(estimated)
      and turns_by(was.face, i128(estimated) - was.carried, face)
      and now.highest_estimate == max(face.value, was.highest_estimate else 0)
    :replaced(last_face) => turns_by(was.face, units, last_face)
      and now.carried == was.carried + units
      and now.estimated == was.estimated
      and @is_sighting()
  }
}

fn Entry.is_fresh_installation(self) -> Bool {
  @event is :installed and @account.total == 0 and @is_sighting() and @leaves_nothing_open()
}

fn Entry.is_sighting(self) -> Bool {
  @account.seen_on == @date and @account.highest_estimate is none
}

fn Entry.leaves_nothing_open(self) -> Bool { @account.carried == 0 and @account.estimated is none }

// Whether that many units, which are less than a full turn, take the dials from one face to the
// other. They go back past zero only by under half a turn.
fn turns_by(from: Face, units: i128, to: Face) -> Bool {
  rise = to.value - from.value
  turn = dials.full_turn(from.dials)
  passes_zero = (rise < 0 and units == rise + turn) or (2 * rise > turn and units == rise - turn)
  from.dials == to.dials and (units == rise or passes_zero)
}
