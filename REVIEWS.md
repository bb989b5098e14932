# Reviews

## 2027-01-08, of db0633c

Three bugs, of which the first matters most. None is in `UNDO`.

Each example starts on an empty store with `INSTALL P A 2026-01-01 DIGITS 365`, where DIGITS is 1000 unless it's given. Dates are in 2026 and are shortened. A reader sends `READ`, `CONFIRM` and `UNDO`, and the office sends the rest.

### Bugs

**1. Going back past zero is charged as nearly a full turn.** Install at 9970. The dials show 9992, and the reader misreads them.

    READ A 01-31 0002               ACCEPT rollover entry=2 digits=0002 use=32 expected=30
    READ A 02-03 9995               READ-AGAIN high-use entered=9995
    CONFIRM A 02-03 9995 BACKWARDS  ERROR not-lower
    CONFIRM A 02-03 9995            POSSIBLE-LEAK high-use … digits=9995 use=9993 expected=3

- The right answer is `use=-7`. Only 25 units went through the meter (rule 1 in NOTES.md), and README.md gives `BACKWARDS` for a last reading that was wrong. It also called it proved that a reader can stand by any digits that are back by under half a turn. The same steps with 4970, 5002 and 4995 do get `ACCEPT backwards … use=-7`.
- The program charges 10,025 units in all. The office's `RECORD` and `REPLACE` get `not-lower` for `BACKWARDS` too, and a plain `RECORD` gets `OK … use=9993`, with nothing in `LEAKS`. The office can mend this case by voiding back through the wrong reading.
- There's no wrong reading to void if a new meter runs back a little. Install at 0000, read and confirm 9998 on 01-31, and read 0028 on 03-02. The uses are 9,998, as a possible leak, and then 30, for 28 units of water.

**2. An old meter's digits can be charged to a new one of the same number, if they had got `READ-AGAIN`.**

    READ A 01-31 1300            READ-AGAIN high-use entered=1300 suggest=1030:swapped
    REPLACE A 01-31 1301 A 0000  POSSIBLE-LEAK high-use entry=2 digits=1301 use=301 expected=30
    CONFIRM A 01-31 1300         ERROR nothing-to-confirm
    READ A 01-31 1300            READ-AGAIN high-use entered=1300
    CONFIRM A 01-31 1300         POSSIBLE-LEAK high-use entry=3 digits=1300 use=1601 carried=301 expected=301

- The second `READ` should get `meter-replaced`, which NOTES.md gives for "digits that were already reported that day for the old one". It does if the first was confirmed before the `REPLACE`.
- The program saves 1,601 units for 301, though it does call them a possible leak.

**3. A request whose id is `WM1` gets no reply.** README.md allows that id, so `WM1 WM1 TOKEN LEAKS` should get `WM1 OK`. It's dropped, while the id `WM2` is answered.

### For the owner to decide

Each of these is as README.md or NOTES.md says, but could hurt someone. I saw each one happen.

- **A reader can erase a leak that the office has confirmed.** A `READ` of 1188, dated today, is a possible leak, and the office settles it as `LEAK`. The reader's `UNDO` then gets `OK`, and a `READ` of 1030 is accepted. Neither `HISTORY` nor `LEAKS` shows that there was ever a leak or a finding. This belongs with the open question in NOTES.md.
- **A late repeat can bring back digits that were taken back.** The reader sends the same `READ` under two ids. The second gets `already-read`, and the reader takes the first back. If the second datagram comes again 25 hours later, it's accepted, and the slip is saved again.
- **A likely leak can leave `UNANSWERED` with no answer.** `READ A 01-31 1900` gets `READ-AGAIN high-use`. After `ESTIMATE A 01-31 1030`, both lists are empty, and the `CONFIRM` is refused. Another reader's `UNDO`, or their reading of an earlier date, does the same.
- **A huge credit is on no list.** From 5000, a reader's confirmed `1030 BACKWARDS` is accepted with `use=-3970`. From 9980, `REPLACE A 01-31 0010 B 0000 BACKWARDS`, sent for `ROLLOVER`, gets `OK`, and the next reading gets `ACCEPT usual … use=-9940`.
- **A stuck meter is on no list either.** With no other history, once one month of no use is confirmed, later ones get `ACCEPT usual … use=0 expected=0`.

The limits that you've already accepted, on a whole extra turn and on a stuck meter that moves by one unit, behave as README.md says.

### What I tried, without finding more

- About 59,500 random requests to the built server, against a separate model of the rules. They covered every command, meters of 1 to 5 and of 12 dials, eight years of history and each threshold, with repeats and kills among them. Every reply matched. The model took `unknown-meter` and `meter-replaced` as the same, and skipped an expected use that fell on a half.
- Strangers, malformed and oversized datagrams, odd dates and names, and the largest numbers and requests.
- 200 rounds of two readers racing for one meter, and of `UNDO` racing `VOID` and `REPLACE`.
- Five kills under load, which lost none of 92,466 acknowledged writes. With those and a 20-year daily history, a `READ` and both lists took 6 ms in all.
- A second server on the same data, directly and through a link, which is refused. Data from two earlier builds, which opens and is listed rightly. I didn't try a day-late repeat of an earlier build's request.
- Each data file cut short or removed. The server either kept every entry or refused to start, except when its journal was cut after a kill. Then it logs a torn write, and starts without what was cut off.

## 2027-01-08, a second review, of 67bc3c3

Two more bugs, both small, and another way into bug 2. The code hasn't changed, so bugs 1 to 3 stand. Each example starts on an empty store, and a date without a year is in 2026.

### Bugs

**4. After a leap day, a reading isn't compared with the same days of earlier years.** This property uses 10 units in May, and 900 when it waters in June.

    INSTALL P A 2023-05-01 00000 365
    RECORD A 2023-06-01 00010
    RECORD A 2023-07-01 00910
    RECORD A 2024-05-01 01400
    READ A 2024-06-01 01470    ACCEPT usual entry=5 digits=01470 use=70 expected=40

- The right answer is `READ-AGAIN high-use`. NOTES.md expects the use of "the same days" in past years, and 1 May to 1 June had 10 units. The same steps with every date a year earlier do get that reply.
- The program accepts seven times the season's use as usual, against rule 5. If 01410 is read instead, which is just last May's use, it gets `READ-AGAIN low-use` and three wrong suggestions.
- It takes a sharp change between seasons, or use near a threshold, to alter a verdict.

**5. The server can suggest digits that it then refuses.** The new meter keeps the old one's number.

    INSTALL P A 01-01 9972 365
    REPLACE A 01-31 0002 A 0000 ROLLOVER  OK entry=2
    READ A 01-31 0020                     READ-AGAIN high-use entered=0020 suggest=0002:swapped suggest=0000:wrong-digit
    CONFIRM A 01-31 0002                  ERROR meter-replaced

- Either 0002 shouldn't be suggested, or its `CONFIRM` should be accepted. README.md lets a reader confirm any suggestion, and lists as proved that "each suggestion would have been accepted if it had been entered" and that "confirming it succeeds".
- A `READ` of 0002 is refused too. Nothing wrong is saved, and it's rare, since the two meters' digits have to be within two units on that date.

**Bug 2 also happens with digits that an `INSTALL` reported.** Send `INSTALL P A 01-31 1000 365` and `REPLACE A 01-31 1001 A 0000`. By NOTES.md, `RECORD A 01-31 1000` should then get `meter-replaced`. It gets `OK entry=3 digits=1000 use=1001 carried=1` for one unit of water, and `LEAKS` is empty.

### For the owner to decide

Each of these follows from README.md, NOTES.md or a test, but could hurt someone. I saw each one happen.

- **One mistaken `BACKWARDS` can wipe out a property's seasons, and so hide a leak.** Install at 1000 on 2025-01-01 with 730 a year, and record 1040 on 2025-04-01 and 1690 on 2025-10-01. On 2025-11-01 a reader confirms `0702 BACKWARDS`, a slip for 1702. The true 1730 on 01-01 is a possible leak, which is settled as `LEAK`. A real leak, 2088 on 04-01, then gets `ACCEPT usual … use=358 expected=180`. Without the slip, and with 1730 recorded, it gets `POSSIBLE-LEAK … expected=40`.
- **A wrong replacement can't be voided once the old meter serves another property.** From 1000, `REPLACE A 01-31 1300 B 0000` is a slip for 1030, and A is then installed at Q. README.md says to void it and send it again, but the `VOID` gets `meter-in-use`. P's next reading charges 330 units for 60.
- **`CHANGED` can leave the old household's figure in force.** With 365 a year, 56 units in 14 days are settled as `CHANGED`. The next 56 in 14 days get `POSSIBLE-LEAK … expected=14`, since under 28 days are known. `CHANGED` on a replacement also falls back on the yearly figure, which no command can edit.
- **A late repeat of an earlier build's request is carried out again.** On data from 9569349, a day-old `READ` that had been voided was saved again. So was an `ESTIMATE` that had been corrected, and the next reading said `estimated=300` for 30. This matters only if such a build was ever used. To age the data, I wrote it with a copy of that build that dated its remembered replies 25 hours back.

### What I tried, without finding more

- 14,400 readings and replacements on meters of 6 to 11 dials, with rollovers and estimates. Every reading's use matched the water that flowed.
- An expected use that falls on a half. It can round either way (30.5 gave 30, and 15.5 gave 16), but no rule says which is right.
- Estimates on both sides of zero. After 9980 and `0010 ROLLOVER`, 0040 gets `below-estimate`, in line with your earlier decision.
- 1,139 property names that are prefixes of each other, punctuation or the protocol's own words, through `UNANSWERED` and `HISTORY` after a restart. Token lists with missing, overlong or multi-line names are refused at the start.
- 90,000 junk datagrams during a reader's round, 200,000 remembered replies falling due together, settling 60,000 leaks, and 5,000 estimates in a row. None was slow.
- Writes that fail and then work again, which get `try-later` and are then saved once. With a bit flipped in the journal, the server either refused to start or gave the same histories. An earlier build refuses today's data.
- Data removed or replaced under a running server, which then refuses writes within seconds and logs why. When the folder was swapped, one more reading was accepted first. When the journal was overwritten in place, readings were still accepted, and the next start was refused as damaged.
