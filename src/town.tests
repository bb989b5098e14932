// Sends generated requests about two houses, and compares each reply with the water that really
// flowed. The model's counts never roll over, and it uses none of the server's arithmetic.
import time { Date }
import ./entries { Finding }
import ./samples { day, field, Server }

// Fewer than none means that the meter stands lower than was recorded.
type Units = Int where -20 <= it <= 120
type Address = elm | oak
type Typo = swap_last_two | swap_first_two | misread_hundreds | start_late

// Few numbers are used, so that they're often kept or taken. A meter starts close to zero, on
// either side.
data Meter { number: Int, dials: Int, until_zero: Int }
  where 1 <= number <= 3 and 3 <= dials <= 12 and -20 <= until_zero <= 1000

// How many days after the meter was last seen an UNDO is sent.
type Age = Int where -1 <= it <= 2
type Sender = ann | bob | office

type Step =
  | read(Units)
  | mistype(Units, Typo)
  | record(Units)
  | estimate(Units)
  | replace(Units, Meter)
  | void
  | undo(Sender, Age)
  | settle(pick: Size, finding: Finding)

// A step a week. Any more would reach the future, which the server refuses.
type Weeks = List<(Address, Step)> where it.size <= 1040

// How a house stood after one of its entries.
data Standing {
  entry: Int = 0,
  meter: Meter,
  seen_on: Date,
  count: Int,                // What the meter had counted when it was last seen.
  unbilled: Int = 0,         // What replaced meters have measured since the last reading.
  estimated: Int? = none,    // The units since the last reading, by the latest estimate.
  guesses: List<Text> = [],  // The digits estimated since the meter was last seen.
  billed: Int? = none,       // This entry's use, if it's a reading.
  reader: Sender? = none,    // Who sent it, if it's a reading.
}

fn Meter.first_count(self) -> Int { 10.pow(@dials) - @until_zero }
fn Meter.shows(self, count: Int) -> Text { count.floor_mod(10.pow(@dials)).zero_pad(@dials) }

fn Standing.passes_zero(self, count: Int) -> Bool {
  turn = 10.pow(@meter.dials)
  count.floor_div(turn) != @count.floor_div(turn)
}

fn Standing.word_for(self, count: Int) -> Str {
  if count < @count { "BACKWARDS" } else if @passes_zero(count) { "ROLLOVER" } else { "" }
}

fn Standing.rolls_over_below_an_estimate(self, count: Int) -> Bool {
  @word_for(count) == "ROLLOVER" and @guesses.any(guess => @meter.shows(count) < guess)
}

// The meter, date and digits of a request.
fn Standing.report(self, date: Date, count: Int) -> Text {
  "M{@meter.number} {date} {@meter.shows(count)}"
}

// A possible leak that hasn't been voided, and how LEAKS should list it.
data Leak { entry: Int, line: Text, is_settled: Bool = false }

type Town {
  server: Server = Server {},
  date: Date,
  entries_made: Int = 0,
  houses: Map<Address, List<Standing>> = Map(),
  leaks: List<Leak> = [],
}

fn Town.standing(self, address: Address) -> Standing {
  @houses.get(address)?.last() else panic("an installation is never voided")
}

fn Town.is_taken(self, meter: Meter, address: Address) -> Bool {
  Address.all.any(other => other != address and @standing(other).meter.number == meter.number)
}

fn Town.expect_saved(edit self, address: Address, reply: Str, standing: Standing) {
  @entries_made += 1
  expect field(reply, "entry") == @entries_made
  @houses.get_or_insert(address, []).push(Standing { ..standing, entry: @entries_made })
}

// Call this before `expect_saved`. `count` is what the meter was seen to have counted.
fn Town.note_any_leak(edit self, address: Address, reply: Str, count: Int) {
  if not reply.starts_with("POSSIBLE-LEAK") { return }
  was = @standing(address)
  entry = @entries_made + 1
  measured = "units={count - was.count} days={time.days_between(was.seen_on, @date)}"
  line = "{entry} {@date} property={address.name} meter=M{was.meter.number} {measured}"
  @leaks.push(Leak { entry, line })
}

fn Town.expect_billed(edit self, address: Address, reader: Sender, reply: Str, count: Int) {
  was = @standing(address)
  billed = was.unbilled + count - was.count
  expect reply.contains(" digits={was.meter.shows(count)} ") and field(reply, "use") == billed
  expect (field(reply, "carried") else 0) == was.unbilled
  expect field(reply, "estimated") == was.estimated
  @note_any_leak(address, reply, count)
  @expect_saved(address, reply, Standing {
    meter: was.meter,
    seen_on: @date,
    count,
    billed,
    reader,
  })
}

// ## The steps

fn Town.install(edit self, address: Address, meter: Meter) {
  count = meter.first_count()
  reply =
    @server.ask("office", "INSTALL {address.name} M{meter.number} {@date} {meter.shows(count)} 365")
  @expect_saved(address, reply, Standing { meter, seen_on: @date, count })
}

fn Town.read(edit self, address: Address, units: Units) {
  was = @standing(address)
  count = was.count + units
  if units < 0 and was.passes_zero(count) { return @read_back_past_zero(address, units) }

  report = was.report(@date, count)
  var reply = @server.ask("ann", "READ {report}")
  if units < 0 or was.rolls_over_below_an_estimate(count) {
    expect reply.starts_with("READ-AGAIN below-")
    expect @server.ask("ann", "CONFIRM {report}") == "ERROR movement-needed"
  }

  if reply.starts_with("READ-AGAIN") {
    reply = @server.ask("ann", "CONFIRM {report} {was.word_for(count)}")
  }

  @expect_billed(address, :ann, reply, count)
}

// A READ can't say BACKWARDS, and on a small meter most of a turn can be believable. If it's saved
// as that, the office voids it and records the step back.
fn Town.read_back_past_zero(edit self, address: Address, units: Units) {
  was = @standing(address)
  count = was.count + units
  report = was.report(@date, count)
  reply = @server.ask("ann", "READ {report}")
  if reply.starts_with("READ-AGAIN") {
    confirmed = @server.ask("ann", "CONFIRM {report} BACKWARDS")
    @expect_billed(address, :ann, confirmed, count)
  } else {
    @expect_billed(address, :ann, reply, count + 10.pow(was.meter.dials))
    @void(address)
    @record(address, units)
  }
}

fn Typo.make(self, digits: Str) -> Text {
  var typed = copy digits.bytes
  last = typed.size - 1
  match self {
    :swap_last_two => typed.swap(last - 1, last)
    :swap_first_two => typed.swap(0, 1)
    :misread_hundreds => typed[last - 2] = if typed[last - 2] == '9' {
      '0'
    } else {
      typed[last - 2] + 1
    }
    :start_late => typed = typed[1..] + ['5']
  }

  typed.utf8_lossy()
}

fn Town.mistype(edit self, address: Address, units: Units, typo: Typo) {
  was = @standing(address)
  count = was.count + units
  digits = was.meter.shows(count)
  visit = "M{was.meter.number} {@date}"

  first_try = @server.ask("ann", "READ {visit} {typo.make(digits)}")
  if first_try.contains(" suggest={digits}:") {
    expect @server.ask("bob", "CONFIRM {visit} {digits}") == "ERROR nothing-to-confirm"
    reply = @server.ask("ann", "CONFIRM {visit} {digits}")
    expect reply.starts_with("ACCEPT corrected ")
    return @expect_billed(address, :ann, reply, count)
  }

  if not first_try.starts_with("READ-AGAIN") {
    expect first_try.contains(" digits={typo.make(digits)} ")
    @expect_saved(address, first_try, was)
    @void(address)
  }

  @read(address, units)
}

fn Town.record(edit self, address: Address, units: Units) {
  was = @standing(address)
  count = was.count + units
  reply = @server.ask("office", "RECORD {was.report(@date, count)} {was.word_for(count)}")
  @expect_billed(address, :office, reply, count)
}

fn Town.estimate(edit self, address: Address, units: Units) {
  was = @standing(address)
  count = was.count + units
  digits = was.meter.shows(count)
  reply = @server.ask("office", "ESTIMATE {was.report(@date, count)} {was.word_for(count)}")
  estimated = was.unbilled + count - was.count
  @expect_saved(address, reply, Standing {
    ..was,
    estimated,
    guesses: was.guesses + [digits],
    billed: none,
    reader: none,
  })
}

fn Town.replace(edit self, address: Address, units: Units, meter: Meter) {
  was = @standing(address)
  last_count = was.count + units
  count = meter.first_count()
  taken_out = was.report(@date, last_count)
  put_in = "M{meter.number} {meter.shows(count)}"
  reply = @server.ask("office", "REPLACE {taken_out} {put_in} {was.word_for(last_count)}")
  if @is_taken(meter, address) {
    expect reply == "ERROR meter-in-use"
    return
  }

  unbilled = was.unbilled + last_count - was.count
  @note_any_leak(address, reply, last_count)
  @expect_saved(address, reply, Standing {
    meter,
    seen_on: @date,
    count,
    unbilled,
    estimated: was.estimated,
  })
}

fn Town.void(edit self, address: Address) {
  standings = copy @houses.get(address) else []
  [previous, latest] = standings.last_items(2) else return
  reply = @server.ask("office", "VOID {address.name} {latest.entry}")
  if @is_taken(previous.meter, address) {
    expect reply == "ERROR meter-in-use"
    return
  }

  expect reply == "OK"
  @forget_latest(address)
}

fn Town.undo(edit self, address: Address, sender: Sender, age: Age) {
  latest = @standing(address)
  today = latest.seen_on.plus_days(age) else panic("that's too many steps")
  reply = @server.ask(sender.name, "UNDO M{latest.meter.number} {latest.entry}", today)
  is_leak = @leaks.any(leak => leak.entry == latest.entry)
  if latest.reader != sender or age == 2 or (is_leak and sender is not :office) {
    expect reply == "ERROR ask-office"
    return
  }

  expect reply == "OK"
  @forget_latest(address)
}

fn Town.forget_latest(edit self, address: Address) {
  latest = @houses.get_or_insert(address, []).pop() else panic("an installation is never voided")
  @leaks.retain(leak => leak.entry != latest.entry)
}

fn Town.settle(edit self, address: Address, pick: Size, finding: Finding) {
  standings = copy @houses.get(address) else []
  entry = standings[pick % standings.size].entry
  reply = @server.ask("office", "SETTLE {address.name} {entry} {finding.name.upper_ascii()}")
  if edit @leaks.first_where(leak => leak.entry == entry) is some(leak) {
    expect reply == "OK"
    leak.is_settled = true
  } else {
    expect reply == "ERROR not-a-leak"
  }
}

// ## Comparing the lists

// The lines from all of a list's pages. `more` is the field that says where the next page starts.
fn Town.all_lines(edit self, request: Str, more: Str) -> List<Text> {
  var lines = List<Text>(), page = @server.ask("office", request)
  loop {
    for line in page.lines()[1..] { lines.push(line) }
    start = field(page, more) else return lines
    page = @server.ask("office", "{request} {start}")
  }
}

fn Town.check_leaks(edit self) {
  expect @all_lines("LEAKS", "more-after")
    == @leaks.filter(leak => not leak.is_settled).map(leak => leak.line)
}

// Compares each entry's number and use, newest first.
fn Town.check_history(edit self, address: Address) {
  lines = @all_lines("HISTORY {address.name}", "more-before")
  standings = @houses.get(address) else panic("an installation is never voided")
  expect lines.map(line => (line.cut(' ').0.to_int(), field(line, "use")))
    == standings.reversed().map(standing => (some(standing.entry), standing.billed))
}

test "each reading comes to the water that was really used" (elm: Meter, oak: Meter, steps: Weeks) {
  var town = Town { date: day("2020-01-01") }
  town.install(:elm, Meter { ..elm, number: 1 })
  town.install(:oak, Meter { ..oak, number: 2 })
  for (address, step) in steps {
    town.date = town.date.plus_days(7) else panic("that's too many steps")
    match step {
      :read(units) => town.read(address, units)
      :mistype(units, typo) => town.mistype(address, units, typo)
      :record(units) => town.record(address, units)
      :estimate(units) => town.estimate(address, units)
      :replace(units, meter) => town.replace(address, units, meter)
      :void => town.void(address)
      :undo(sender, age) => town.undo(address, sender, age)
      :settle(pick, finding) => town.settle(address, pick, finding)
    }

    town.check_leaks()
  }

  for address in Address.all { town.check_history(address) }
}
