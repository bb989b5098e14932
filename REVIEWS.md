# Reviews

## 2027-01-08, of db0633c

Three bugs, of which the first matters most. None is in `UNDO`.

Each example starts on an empty store with `INSTALL P A 2026-01-01 DIGITS 365`, where DIGITS is 1000 unless it's given. Dates are in 2026 and are shortened. A reader sends `READ`, `CONFIRM` and `UNDO`, and the office sends the rest.

### Bugs

**1. Going back past zero is charged as nearly a full turn.** Install at 9970. The dials show 9992, and the reader misreads them.

    READ A 01-31 0002               ACCEPT rollover entry=2 digits=0002 use=32 expected=30
    READ A 02-03 9995               READ-AGAIN high-use entered=9995
    CONFIRM A 02-03 9995 BACKWARDS  ERROR not-lower
    CONFIRM A 02-03 9995            POSSIBLE-LEAK high-use … digits=9995 use=9993 expected=3

- The right answer is `use=-7`. Only 25 units went through the meter (rule 1 in NOTES.md), and README.md gives `BACKWARDS` for a last reading that was wrong. It also called it proved that a reader can stand by any digits that are back by under half a turn. The same steps with 4970, 5002 and 4995 do get `ACCEPT backwards … use=-7`.
- The program charges 10,025 units in all. The office's `RECORD` and `REPLACE` get `not-lower` for `BACKWARDS` too, and a plain `RECORD` gets `OK … use=9993`, with nothing in `LEAKS`. The office can mend this case by voiding back through the wrong reading.
- There's no wrong reading to void if a new meter runs back a little. Install at 0000, read and confirm 9998 on 01-31, and read 0028 on 03-02. The uses are 9,998, as a possible leak, and then 30, for 28 units of water.

**2. An old meter's digits can be charged to a new one of the same number, if they had got `READ-AGAIN`.**

    READ A 01-31 1300            READ-AGAIN high-use entered=1300 suggest=1030:swapped
    REPLACE A 01-31 1301 A 0000  POSSIBLE-LEAK high-use entry=2 digits=1301 use=301 expected=30
    CONFIRM A 01-31 1300         ERROR nothing-to-confirm
    READ A 01-31 1300            READ-AGAIN high-use entered=1300
    CONFIRM A 01-31 1300         POSSIBLE-LEAK high-use entry=3 digits=1300 use=1601 carried=301 expected=301

- The second `READ` should get `meter-replaced`, which NOTES.md gives for "digits that were already reported that day for the old one". It does if the first was confirmed before the `REPLACE`.
- The program saves 1,601 units for 301, though it does call them a possible leak.

**3. A request whose id is `WM1` gets no reply.** README.md allows that id, so `WM1 WM1 TOKEN LEAKS` should get `WM1 OK`. It's dropped, while the id `WM2` is answered.

### For the owner to decide

Each of these is as README.md or NOTES.md says, but could hurt someone. I saw each one happen.

- **A reader can erase a leak that the office has confirmed.** A `READ` of 1188, dated today, is a possible leak, and the office settles it as `LEAK`. The reader's `UNDO` then gets `OK`, and a `READ` of 1030 is accepted. Neither `HISTORY` nor `LEAKS` shows that there was ever a leak or a finding. This belongs with the open question in NOTES.md.
- **A late repeat can bring back digits that were taken back.** The reader sends the same `READ` under two ids. The second gets `already-read`, and the reader takes the first back. If the second datagram comes again 25 hours later, it's accepted, and the slip is saved again.
- **A likely leak can leave `UNANSWERED` with no answer.** `READ A 01-31 1900` gets `READ-AGAIN high-use`. After `ESTIMATE A 01-31 1030`, both lists are empty, and the `CONFIRM` is refused. Another reader's `UNDO`, or their reading of an earlier date, does the same.
- **A huge credit is on no list.** From 5000, a reader's confirmed `1030 BACKWARDS` is accepted with `use=-3970`. From 9980, `REPLACE A 01-31 0010 B 0000 BACKWARDS`, sent for `ROLLOVER`, gets `OK`, and the next reading gets `ACCEPT usual … use=-9940`.
- **A stuck meter is on no list either.** With no other history, once one month of no use is confirmed, later ones get `ACCEPT usual … use=0 expected=0`.

The limits that you've already accepted, on a whole extra turn and on a stuck meter that moves by one unit, behave as README.md says.

### What I tried, without finding more

- About 59,500 random requests to the built server, against a separate model of the rules. They covered every command, meters of 1 to 5 and of 12 dials, eight years of history and each threshold, with repeats and kills among them. Every reply matched. The model took `unknown-meter` and `meter-replaced` as the same, and skipped an expected use that fell on a half.
- Strangers, malformed and oversized datagrams, odd dates and names, and the largest numbers and requests.
- 200 rounds of two readers racing for one meter, and of `UNDO` racing `VOID` and `REPLACE`.
- Five kills under load, which lost none of 92,466 acknowledged writes. With those and a 20-year daily history, a `READ` and both lists took 6 ms in all.
- A second server on the same data, directly and through a link, which is refused. Data from two earlier builds, which opens and is listed rightly. I didn't try a day-late repeat of an earlier build's request.
- Each data file cut short or removed. The server either kept every entry or refused to start, except when its journal was cut after a kill. Then it logs a torn write, and starts without what was cut off.
