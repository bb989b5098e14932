# metercheck

A wrong meter reading costs a town's billing office a complaint and a second visit. metercheck is a UDP server that checks a water reading while the reader is still at the meter.

The reader's handheld sends the meter's number, the date and the digits. The server compares the use with the same season in the property's earlier years, and replies **accept**, **read again** or **possible leak**, with a reason. It allows for dials that roll over, replaced meters and estimates, and it suggests corrections for common slips. The billing office uses the same server to install meters, correct the records and follow up leaks.

## Try it

Run this in bash, from the project's top folder. It keeps its records in a new temporary folder.

```bash
stet build
export READER_TOKENS=ann:ann-0123456789abcdef OFFICE_TOKENS=billing:billing-0123456789abcdef
tmp/main --listen 127.0.0.1:9000 --data "$(mktemp -d)" &
sleep 1

exec 3<>/dev/udp/127.0.0.1/9000
send() { echo "$*" >&3; timeout 2 dd bs=2k count=1 status=none <&3; }
office() { send WM1 "$1" billing-0123456789abcdef "${@:2}"; }
reader() { send WM1 "$1" ann-0123456789abcdef "${@:2}"; }

office 1 INSTALL 12-elm-st M1 2026-01-01 9980 365
reader 2 READ M1 2026-01-31 0010
reader 3 READ M1 2026-03-02 0402
reader 4 CONFIRM M1 2026-03-02 0042
reader 5 READ M1 2026-04-01 0230
kill $!
```

Besides the build's and the server's own messages, it prints these replies:

```
1 OK entry=1
2 ACCEPT rollover entry=2 digits=0010 use=30 expected=30
3 READ-AGAIN high-use entered=0402 suggest=0042:swapped suggest=0040:shifted
4 ACCEPT corrected entry=3 digits=0042 use=32 expected=30
5 POSSIBLE-LEAK high-use entry=4 digits=0230 use=188 expected=31
```

The first lines build the server, give it a token for a reader and one for the office, and start it. `office` and `reader` each send one request, whose id is the number, and print its reply.

1. The office installs meter M1 at 12-elm-st. It shows 9980, and the house is guessed to use 365 units a year.
2. Thirty days later it shows 0010. The dials have passed zero, and 30 units is usual, so the reading is saved.
3. The reader types 0402, which would be 392 units. That isn't saved, and the server suggests two readings that are one slip away.
4. The reader looks again, sees 0042, and confirms that suggestion.
5. The next month's use is 188 units, which no slip explains. It's saved as a possible leak, for the office to follow up.

## Running the server

    tmp/main --listen HOST:PORT [--data FOLDER]

The records are kept in the folder, which is `data` by default. The variables `READER_TOKENS` and `OFFICE_TOKENS` each list `name:token` pairs, separated by commas. Make the tokens random, and at least 16 characters long. Read the [limits](#limits) before you put the server on a network.

| Exit code | Meaning |
|-|-|
| 0 | The server was stopped by SIGTERM. |
| 1 | Something else failed, as when the port is taken. |
| 2 | A setting is missing or wrong, as when a reader and the office have the same token. |
| 3 | Another server is using the data. That one carries on. |
| 4 | The data is damaged. |

## The protocol

A request is one datagram, `WM1 id token COMMAND …`, and anything else gets no reply. The reply is one datagram that begins with the same id. Dates are `YYYY-MM-DD`. Send one digit for each dial, with the leading zeros and without any fraction.

Give each request a new id. If no reply comes, or it's `ERROR try-later`, send the same datagram again. A repeated write gets its first reply and changes nothing. That holds for good if it saved an entry or a finding, even one that has since been voided or replaced, and otherwise for at least a day. So to save the same thing again after a `VOID` or an `UNDO`, use a new id.

Each property has a history of numbered *entries*, which are its installation, readings, estimates and replacements. Use is *usual* from half to twice what's expected, with two units to spare either way. NOTES.md says how the expected use is worked out.

### A reader's commands

    READ meter date digits
    CONFIRM meter date digits [ROLLOVER | BACKWARDS]
    UNDO meter entry

`ACCEPT` and `POSSIBLE-LEAK` mean that the reading is saved. After `READ-AGAIN` it isn't, and that reply stays *open* unless it's for `wrong-length`. The reader looks again, and then either sends a new `READ`, or sends `CONFIRM` with the same digits or one of the suggestions.

`UNDO` takes back a reading that was saved under the sender's name, and replies `OK`. `entry` is the number from the reading's reply. It has to be the property's latest entry, and be dated yesterday or later in UTC. As with a `VOID`, the entry is gone and any open `READ-AGAIN` there ends, and the reader can send a new `READ` for that date. A reader can't take back a possible leak, whether or not it's settled.

| Reply | Reason | Meaning |
|-|-|-|
| `ACCEPT` | `usual` | The use suits the season. |
| | `rollover` | The dials passed zero. |
| | `overestimated` | The use is usual, and less than was estimated. |
| | `corrected`, `confirmed`, `backwards` | The reader confirmed a suggestion, their own digits, or that the dials stand lower. |
| `READ-AGAIN` | `low-use`, `high-use` | The use doesn't suit the season. |
| | `below-last-reading` | The digits are lower, and a rollover doesn't explain it well. |
| | `below-estimate` | They're also below an estimate, so no rollover is assumed. |
| | `wrong-length` | The meter has `dials=` digits. Send a new `READ`. |
| `POSSIBLE-LEAK` | `high-use` | The use is high, and either the reader confirmed it, or no slip explains it and it's at most ten times what's expected plus 20 units. |

| Field | Meaning |
|-|-|
| `use`, `expected` | These are the units since the last reading, and what they were expected to be. Estimates don't change `use`. |
| `carried` | This is the part of both that went through a meter that has since been replaced. |
| `estimated` | These units were estimated since the last reading. If those were billed, `use` less `estimated` is left to bill. |
| `suggest` | These digits would be usual. The slip is that neighbors were `swapped`, a dial was `misread` by one, all were `shifted` by starting a dial late, or there was one `wrong-digit`. There are up to three, the likeliest first. Digits that would get `meter-replaced` are left out, which changes neither the verdict nor its reason. |

### The office's commands

    INSTALL property meter date digits yearly-use
    RECORD meter date digits [ROLLOVER | BACKWARDS]
    ESTIMATE meter date digits [ROLLOVER | BACKWARDS]
    REPLACE meter date last-digits new-meter new-digits [ROLLOVER | BACKWARDS]
    HISTORY property [before-entry]
    VOID property entry

- `INSTALL` adds a property and its first meter. `yearly-use` is a guess in the meter's units, which stands in until there's a history.
- `RECORD` saves a reading without judging it. Use it to load past years, oldest first.
- `ESTIMATE` saves the digits that the office guessed when nobody read the meter. The next reading's use is still counted from the last reading.
- `REPLACE` takes a meter out and puts a new one in. The old meter's use since it was last seen is carried to the next reading.
- `HISTORY` lists up to six entries, newest first. If it says `more-before=N`, ask again with N. A confirmed reading also shows what was first `entered`.
- `VOID` removes a property's latest entry. If a possible leak turns out to be ordinary use, as when a family moves in, don't void it, but `SETTLE` it as `ORDINARY` or `CHANGED`.

`REPLACE` compares the old meter's last use with what a reading on that date would expect. If it's higher than usual, the replacement is still saved, but the reply is `POSSIBLE-LEAK high-use entry=N digits=LAST-DIGITS use=U expected=E`, and its line in `HISTORY` has `possible-leak=U`. U and E leave out any carried units. Look into it and `SETTLE` it, or if the digits were wrong, void it and send it again, because the next reading is judged only by the new meter's use.

The new meter may keep the old one's number. Then on that date, digits that were already reported that day for the old meter get `meter-replaced`, unless they're also the new one's last digits. They include those that it was put in with that day, by `INSTALL` or `REPLACE`, and the entered digits of a `READ-AGAIN` of that date that the `REPLACE` ended. That lasts until the replacement is voided.

### Rolling over and going back

The digits alone can't tell which way the dials went, so `CONFIRM`, `RECORD`, `ESTIMATE` and `REPLACE` may end with a word that says. `ROLLOVER` says that the dials went forward past zero. `BACKWARDS` says that they went back, as when the last reading was wrong, and the use is then negative. The digits are compared with those last seen on that meter, and an estimate doesn't count as seen.

| The digits are | With no word | `ROLLOVER` | `BACKWARDS` |
|-|-|-|-|
| Lower | They get `movement-needed`, unless a rollover is assumed. | From 9995 to 0002 is 7 units. | From 1234 to 1230 is -4 units. |
| The same, or up to half a turn higher | From 1230 to 1234 is 4 units. | They get `not-lower`. | They get `not-lower`. |
| More than half a turn higher | From 0002 to 9995 is 9,993 units. | They get `not-lower`. | From 0002 to 9995 is -7 units. |

The server assumes a rollover only for a `READ` or a `CONFIRM` whose use would then be usual and under half a turn, and whose digits aren't below an estimate. So a suggested rollover needs no word.

Nobody can `CONFIRM` going back by half a turn of the dials or more. If such a credit is real, the office saves it by `RECORD`.

### Following up

These commands are for the office too.

    LEAKS [after-entry]
    UNANSWERED [after-property]
    SETTLE property entry LEAK | ORDINARY | CHANGED

- `LEAKS` lists the town's unsettled possible leaks, both readings and replacements, by rising entry number, as `N DATE property=P meter=M units=U days=D`. M is the meter that measured the use. U and D count from when its dials were last seen before that, without carried units. Later entries, even a `BACKWARDS`, take nothing off the list.
- `UNANSWERED` lists every open `READ-AGAIN`, in byte order of property name, as `P DATE REASON meter=M entered=DIGITS by=READER`. A `wrong-length` is never listed.
- A list's reply is `OK` and then up to six lines. If it says `more-after=X`, ask again with X, which needn't still be listed.
- `SETTLE` records what the office found about a possible leak, however old, and replies `OK`. That entry leaves `LEAKS`, and its line in `HISTORY` gains `settled=leak`, `settled=ordinary` or `settled=changed`. Settling again replaces the finding, and `VOID` removes it with its entry.

| Finding | Meaning | What's expected afterward |
|-|-|-|
| `LEAK` | It was a leak or a one-off. | Its period still doesn't count. |
| `ORDINARY` | It was ordinary use. | Its period counts, as an accepted reading's would. |
| `CHANGED` | Use has changed for good, as with a new household. | Its period counts, and no earlier period at that property counts any more, on any meter. |

NOTES.md has the other rules that leave a period out, and no finding overrides them. `SETTLE` adds no entry, and doesn't rejudge any. An open `READ-AGAIN` stays open, and its `CONFIRM` is judged by what's expected by then. So a suggested rollover that's no longer usual needs `ROLLOVER`.

### Errors

| `ERROR` | Meaning |
|-|-|
| `denied`, `office-only` | The token is unknown, or is a reader's. The office may use every command. |
| `bad-request`, `bad-name`, `bad-date`, `bad-digits`, `bad-number` | That part is malformed. |
| `unknown-meter`, `meter-replaced`, `unknown-property` | There's no such meter in service, or no such property. If a new meter kept the number, `meter-replaced` means that these digits are the old one's, sent again. |
| `property-exists`, `meter-in-use` | The property is installed already, or the meter serves another. |
| `old-date`, `future-date`, `already-read` | The date is before the latest entry, is after tomorrow in UTC, or has just had a reading. |
| `wrong-length` | There isn't one digit for each dial. |
| `movement-needed`, `not-lower` | `ROLLOVER` or `BACKWARDS` is missing, or doesn't apply (see [Rolling over and going back](#rolling-over-and-going-back)). |
| `nothing-to-confirm`, `not-suggested` | This reader has no open `READ-AGAIN` for that meter and date, or the digits weren't in it. |
| `too-far-back` | The `CONFIRM` would take the dials back by half a turn or more, not counting carried units. The `READ-AGAIN` stays open. |
| `not-latest` | That isn't the property's latest entry. |
| `ask-office` | `UNDO` can't take that entry back. It's someone else's, is dated before yesterday, isn't a reading, or is a possible leak and the token is a reader's. |
| `not-a-leak` | The property has no such entry, or it isn't a possible leak. |
| `try-later` | The store failed, and a write may or may not have been saved. |

## Limits

### Sizes and the network

- **Datagrams aren't encrypted,** so have handhelds reach the server over a VPN or a private network.
- A request has at most 1,200 bytes, and a longer one gets no reply. A reply fits in 1,200 bytes too.
- Ids, meters and properties have up to 40 letters, digits or `-_./`, and case matters. A request gets no reply if its id breaks that rule, or is `WM1`.
- A meter has up to 12 dials.
- A refused request that's repeated over a day later may be carried out.

### What a reading can hide

- A slip that still gives usual use isn't caught, and a swap of the last two digits often gives it. A reader who notices their slip can `UNDO` it.
- A whole extra turn of the dials between two sightings isn't caught.
- A suggestion can hide a real leak, so the reader has to look again before confirming it.
- A `READ` can't say `BACKWARDS`. If a meter is small for its use, a step back past zero can be saved as forward use. The office then voids it and sends a `RECORD`.
- An old meter's digits aren't refused if they were only in a `READ-AGAIN` that was no longer open at the `REPLACE`, as when a later one had taken its place.

### What the office has to watch for

- A large credit and a stuck meter are on no list.
- An `ESTIMATE` takes an open `READ-AGAIN` off `UNANSWERED`, though nobody has looked again.
- A wrong `REPLACE` can't be voided while its old meter serves another property.

### When the expected use can be wrong

- Until it's voided, a mistaken `BACKWARDS` leaves out the seasons that it went back past.
- After `CHANGED`, the yearly figure can stand in until 28 days are known.
- A stuck meter has its months of no use left out once it's replaced, but any change of its digits counts as moving. If it shows 1000 for months and is taken out at 1001, those months still count, and the new meter's ordinary use can be questioned. Once the new meter raises a possible leak, settling that as `CHANGED` mends it.

## What's proved, and what's only tested

Stet's compiler proves the claims in the code for every input. In short, they cover the three rules in SPEC.md:

- **Exact units.** Use is counted exactly across a rollover or a replacement, so long as the dials went round by less than a full turn and any `ROLLOVER` or `BACKWARDS` is true.
- **Estimates.** Digits below both those last seen and a later estimate are charged as a rollover only if the command says `ROLLOVER`.
- **Corrections.** Entered digits are replaced only by a `CONFIRM` from the reader who was asked about them.

It's also proved that each verdict follows from the expected use and the slips that were found, that only a `VOID` or an `UNDO` removes an entry, and that a reader can't use the office's commands or remove a possible leak.

Working out the expected use is only tested. So are finding the slips, parsing, acting on a verdict, the wording of replies, the office's lists, the rule on an old meter's digits, and coming through a crash. The rest of this section has the detail.

### Proved of every saved history

These hold whichever commands made the history.

- It begins with an installation, and each entry follows from the one before. A reading's use is the change in the digits, allowing for passing zero either way, plus what replaced meters measured since the last reading. An estimate never changes that use.
- The estimated units are counted from the last reading. They outlast a replacement, and the next reading settles them.
- An entry is never edited, except that a `SETTLE` that names it records the finding that was sent. It's removed only by a `VOID` or an `UNDO` that names it, while it's the latest.
- An `UNDO` removes only a reading of the meter that it names, and never someone else's or one dated before yesterday. Nothing sent with a reader's token removes or changes a possible leak, or the office's finding about one. Any other latest reading of a meter in service can be taken back.
- A reading and its `UNDO` leave every history as it was, with the digits, totals, carried units and estimates that the next charge is worked out from.
- A possible leak is saved unsettled. Any saved one can be settled, and no other entry can. Settling changes no entry's digits or units, takes no number, and ends no `READ-AGAIN`.
- A command adds at most one entry, with the meter, date, digits and movement that were sent, under its sender's name.
- Digits below both those last seen and an estimate made since then are charged as a rollover only if the command says `ROLLOVER`.
- No `CONFIRM` takes the dials back by half a turn or more.
- Dials that are stated to have gone back by under half a turn never get `not-lower` or `too-far-back`, and the entry that's saved credits or estimates exactly those units, wherever zero lies.
- Entered digits are replaced only by a `CONFIRM` from the reader who was asked about them, for that date.
- A request that saves an entry or a finding is remembered for good, and never saves another. Recognizing a repeat as the same request is only tested.

Before it saves a change, the server also checks the last two rules, and that nothing in an entry is edited but its finding.

### Proved of counting and judging

These hold whatever use is expected. What's proved of `READ` and `CONFIRM` here is the verdict. That the server then saves that verdict, and replies with it, is only tested.

- If the dials go forward by less than a full turn, the use is counted exactly, across a rollover and across a replacement. Any `ROLLOVER` or `BACKWARDS` is taken on trust.
- A `READ` is accepted exactly when the use is usual, and any rollover is of under half a turn and doesn't end below an estimate. It's a possible leak exactly when the use is high, is at most ten times what's expected plus 20, and none of the slips that were found explains it. Otherwise it's read again, for a reason that's true.
- Each suggestion would have been judged usual if it had been entered. The verdict on confirming it is to accept it, if the history and the expected use haven't changed since. That the `CONFIRM` isn't refused before it gets that far is only tested.
- A `CONFIRM` takes only the entered digits or a suggestion. The reader can stand by what they entered, by saying how the dials moved, unless that's back by half a turn or more. The result is a possible leak exactly when the use is higher than usual.
- A saved `REPLACE` is answered with `POSSIBLE-LEAK`, and its entry is marked with the old meter's last use, exactly when that use is higher than usual. Otherwise it gets `OK`. The rest of that reply is only tested.

### Proved of what's expected

- A replaced meter's period counts only if that meter moved again afterward.
- A possible leak's period counts only if it's settled as `ORDINARY` or `CHANGED`. No period before a `CHANGED` one counts.

Fetching the history that those two rules are applied to, counting every period that should count, and working out the figure are only tested.

### Proved of callers

- A token that isn't recognized gets only `denied`, and a reader's well-formed office command gets only `office-only`, whatever the records hold and whatever replies are remembered.
- A new `READ` of a meter in service is never refused if its date is after the latest entry and no later than tomorrow. The store may still fail.

### Where the proofs stop

The proofs run from a parsed command to the rows that it saves, and take the store's word for its tables. They say nothing of timing, or of a request that panics, which saves nothing. Entries that an earlier version of the server saved are assumed to be right, and the requests that saved them may not be remembered.

### Only tested

| What | How |
|-|-|
| Working out the expected use, and that the commands judge by it and act on the verdict | Generated years of readings, findings and `UNDO`s are compared with a diary of every day (`diary.tests`). |
| That valid commands other than `READ`, `UNDO` and `SETTLE` succeed, that replies and `HISTORY` show what was saved, and keeping track of which meters are in service | Generated histories of two houses are compared with the water that really flowed (`town.tests`). |
| That `LEAKS` lists each unsettled possible leak once. It reads an index, and all that's proved is that just those entries are given a key in it | The same histories compare every page after every step. |
| That an old meter's digits aren't taken for those of a new one with its number, and that a suggestion's `CONFIRM` is accepted | Generated requests over two dates are compared with a list of all that was reported, and every suggestion is confirmed (`same_day.tests`). |
| `UNANSWERED`, and that a reply fits in a packet | Examples, and the longest lines in `test/run.stet`. Each page's size is checked as it's made. |
| Finding and ranking slips | They're compared with a plain description, on meters of every size. The ranking has examples. |
| That a saved write is kept, and a repeat gets its first reply | Prompt and late repeats, races, crashes and disk faults are simulated (`main.tests`). |
| Parsing, recognizing tokens, the exit codes 0, 2 and 3, refusing future dates, taking today's date from the clock, which error an `UNDO` gets, and when a `READ-AGAIN` lapses | Examples, and random datagrams for the parser. |
| Many handhelds, 50,000 possible leaks, and the largest requests | `test/run.stet` runs the built server. |

## Working on the code

`stet prove --thorough` proves the claims, and `stet test --thorough --scripts` runs all the tests. The code is in src/.

- A datagram goes from `main` through `requests`, `protocol` and `callers` to `commands`, `history` or `follow_ups`. Then `replies` or `pages` words the answer.
- `dials` and `accounts` count units.
- `periods` chooses the history that counts, and `seasons` works out the expected use from it. `checks` judges a reading, with `slips` to find its suggestions.
- `old_digits` has the whole rule on an old meter's digits.
- `state`, `entries` and `receipts` are what's saved.
- `follows` and `invariants` define a sound history, and `meaning` defines what each command should do. `guarantees` has the claims about commands that aren't on `commands.run`.

Claims are labeled with the names of the rules in NOTES.md, so `grep -F '**Estimates.**' src/*` finds the main claims for that rule.
