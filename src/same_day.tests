// Sends generated requests about one house over two dates, with so few numbers and digits that an
// old meter's are often sent for a new one. The model keeps a list of all that was reported.
import ./samples { field, Server }

type Meter = east | west
type Day = Int where 30 <= it <= 31

// Most of these are one slip from another, and within a day's usual use of a third.
table Shown | digits: Str {
  zero      | "0000"
  one       | "0001"
  two       | "0002"
  twelve    | "0012"
  twenty    | "0020"
  nines     | "9999"
}

type Action = read | confirm | record | estimate | replace(Meter, Shown) | void
data Step { day: Day, action: Action, shown: Shown }
type Steps = List<Step> where it.size <= 12

data Reported { meter: Meter, day: Day, shown: Shown }

// How the house stood after one of its entries.
data Standing {
  entry: Int,
  day: Day,
  meter: Meter,
  last_seen: Shown,
  of_this_meter: List<Reported>,
  of_removed_meters: List<Reported> = [],
}

type House { server: Server, standings: List<Standing>, read_again: Reported? = none }

fn Reported.words(self) -> Text { "{@meter.name} 2026-01-{@day} {@shown.digits}" }

fn House.new(day: Day, shown: Shown) -> House {
  var server = Server {}
  first = Reported { meter: :east, day, shown }
  expect server.ask("office", "INSTALL P {first.words()} 365") == "OK entry=1"
  standing = Standing { entry: 1, day, meter: :east, last_seen: shown, of_this_meter: [first] }
  House { server, standings: [standing] }
}

fn House.standing(self) -> Standing {
  @standings.last() else panic("the installation is never voided")
}

fn House.carry_out(edit self, step: Step) {
  was = @standing()
  sent = Reported { meter: was.meter, day: step.day, shown: step.shown }
  word = if step.shown.digits < was.last_seen.digits { "ROLLOVER" } else { "" }
  (name, body) = match step.action {
    :read => ("ann", "READ {sent.words()}")
    :confirm => ("ann", "CONFIRM {sent.words()} {word}")
    :record => ("office", "RECORD {sent.words()} {word}")
    :estimate => ("office", "ESTIMATE {sent.words()} {word}")
    :replace(meter, first) =>
      ("office", "REPLACE {sent.words()} {meter.name} {first.digits} {word}")
    :void => return @void()
  }

  reply = @server.ask(name, body)
  if reply.starts_with("READ-AGAIN") { @read_again = sent }
  if field(reply, "entry") is some(entry) { @note_entry(entry, step.action, sent) }
}

fn House.note_entry(edit self, entry: Int, action: Action, sent: Reported) {
  var now = Standing { ..@standing(), entry, day: sent.day }
  now.of_this_meter.push(sent)
  if @read_again.take() is some(asked) and asked.day == sent.day {
    if action is :confirm | :replace(_, _) { now.of_this_meter.push(asked) }
  }

  if action is :replace(meter, first) {
    now.of_removed_meters.extend(now.of_this_meter)
    now.of_this_meter = [Reported { meter, day: sent.day, shown: first }]
    now.meter = meter
    now.last_seen = first
  } else if action is not :estimate {
    now.last_seen = sent.shown
  }

  @standings.push(now)
}

fn House.void(edit self) {
  if @standings.size == 1 { return }
  expect @server.ask("office", "VOID P {@standing().entry}") == "OK"
  _ = @standings.pop()
  @read_again = none
}

// All that could be reported next.
fn House.next_reports(self) -> List<Reported> {
  now = @standing()
  var reports = List<Reported>()
  for day in now.day..=31 {
    for shown in Shown.all { reports.push(Reported { meter: now.meter, day, shown }) }
  }

  reports
}

// Just the digits that were reported for a removed meter are refused, whatever the command.
fn House.check_old_digits(self) {
  now = @standing()
  for report in @next_reports() {
    is_old = now.of_removed_meters.has(report) and report.shown != now.last_seen
    for command in ["READ", "CONFIRM", "RECORD", "ESTIMATE", "REPLACE"] {
      var server = copy @server
      new_meter = if command == "REPLACE" { "east 0000" } else { "" }
      reply = server.ask("office", "{command} {report.words()} {new_meter}")
      expect (reply == "ERROR meter-replaced") == is_old
    }
  }
}

// Whatever is read next, the reader can confirm each of the suggestions that it gets.
fn House.check_suggestions(self) {
  for report in @next_reports() {
    var asked = copy @server
    for word in asked.ask("ann", "READ {report.words()}").words() {
      suggestion = word.strip_prefix("suggest=") else continue
      digits = suggestion.cut(':').0
      var server = copy asked
      expect server.ask("ann", "CONFIRM {report.meter.name} 2026-01-{report.day} {digits}")
        .starts_with("ACCEPT corrected entry={asked.state.entries_made + 1} digits={digits} ")
    }
  }
}

fn check_each_step(take house: House, steps: [Step]) {
  for step in steps {
    house.carry_out(step)
    house.check_old_digits()
    house.check_suggestions()
  }
}

test "meters of one number are told apart, and suggestions are accepted" (
  day: Day,
  first: Shown,
  steps: Steps,
) {
  check_each_step(House(day, first), steps)
}

test "meters are told apart, and suggestions accepted, after any two requests and a replacement" {
  var steps = List<Step>()
  for shown in [Shown.twenty, each(Shown.two, Shown.twelve)] {
    action: Action = each(:read, :confirm, :estimate, :replace(:east, :one), :void)
    steps.push(Step { day: each(30, 31), action, shown })
  }

  steps.push(Step { day: 31, action: :replace(:east, :zero), shown: :nines })
  check_each_step(House(each(30, 31), :one), steps)
}
