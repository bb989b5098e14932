// Claims about the commands that can't go on `run` itself. Nothing calls these functions, which are
// only here to be proved.
part of commands

// **Exact units.** Dials that are said to have gone back by under half a turn are credited exactly
// those units, by any command and wherever zero lies.
//
// This is about one call of `run`. It stands apart because these claims, when they were on `run`,
// made its other proofs so unsteady that an unrelated edit lost one.
pub fn going_back_is_credited(
  edit state: State,
  caller: Caller,
  today: Date,
  command: Command,
  latest_id: EntryId,
) {
  proved require meaning.report_of_going_back(command) is some(report)
    and state.latest_at(report.meter, latest_id) is some(latest)
    and latest.account.face.units_back_to(report.face) is not none

  claim not fails Refusal.not_lower and not fails Refusal.too_far_back
  claim if succeeds and meaning.report_of_going_back(command) is some(report) {
    not meaning.miscounts_going_back(report.face, old state, state)
  } by {
    meaning.going_back_is_counted(command, caller.name, old state, state)
  }

  _ = run(edit state, caller, today, command)
}

// **Exact units.** A reading and its UNDO leave every history just as it was, with the digits,
// totals, carried units and estimates that the next charge is worked out from.
//
// This stands apart because it's about two calls of `run`.
pub fn undo_leaves_no_trace(
  edit state: State,
  caller: Caller,
  today: Date,
  reading: Command,
  meter: MeterNumber,
) {
  proved require reading is :read(_) | :confirm(_, _) | :record(_, _)
  proved require state.is_valid()

  claim if succeeds { state.has_same_entries(old state) }

  id = EntryId(state.entries_made + 1)
  _ = run(edit state, caller, today, reading)
  _ = run(edit state, caller, today, :undo(meter, id))
}
