# Notes

## Open questions

None.

## Rules that must always hold

1. **Exact units.** A customer is charged for exactly the units that went through the meter. A rollover or a replacement neither loses a unit nor counts one twice, and dials that are stated to have gone back by under half a turn are credited exactly those units, wherever zero lies. Settling changes nobody's digits or units, and after an `UNDO` the customer is charged as if that reading had never been saved.
2. **Estimates.** A reading below an earlier estimate is never assumed to be a rollover.
3. **Corrections.** The digits that the reader entered are never replaced by a suggestion, unless that reader confirms it.
4. **Suggestions.** If nothing has changed at the property since, the reader's `CONFIRM` of any digits that the server suggested is accepted. The exception is a `READ-AGAIN` that an earlier version left open. It keeps its saved suggestions, so one of them may get `meter-replaced`, and the reader can send a new `READ`.
5. **Unusual use.** An unusual reading never passes as an ordinary one before the reader has looked again, and a replacement whose last use is higher than usual never gets a plain `OK`.
6. **Credits.** No `CONFIRM` takes the dials back by half a turn or more.
7. **Leaks.** Every saved possible leak is in `LEAKS`, once, until the office settles or removes it. Nothing that a reader sends removes a possible leak or the office's finding.
8. **Taking back.** An `UNDO` never removes someone else's entry, or one dated before yesterday.
9. **Stuck meters.** What a replaced meter showed after it last moved never shapes what's expected.
10. **Repeats.** A reading that the server says it has saved is kept until it's voided or taken back, and counts once, however often the network repeats it. A repeat of a `SETTLE` that succeeded never undoes a newer finding, however late it comes.
11. **Packets.** Every reply fits in one packet of 1,200 bytes.

## Other rules

### What's expected

- The expected use is the median daily use of the same days in each of the past three years, times the days being judged. A year counts if at least half of its own stretch is known. Failing that it goes by the past 365 days' average, if 28 of them are known, and failing that by the office's yearly figure.
- The same days of an earlier year run between the same two calendar dates. In a year without 29 February, 28 February stands for it. If that leaves no days, it's the one day from 28 February.
- A period runs from one sighting of the dials to the next, and an estimate isn't a sighting. Every period shapes what's expected, even one of confirmed low use, except for these. Each is left out whatever the others say.
  - The period of a possible leak, unless that's settled as `ORDINARY` or `CHANGED`.
  - Every period before one that's settled as `CHANGED`, even if that one is left out too.
  - The periods on both sides of a reading that a `BACKWARDS` on the same meter showed to be too high.
  - Any period that ends on the date of a replacement, including the replacement's own.
  - For rule 9, the last period in which a replaced meter's digits changed at that property, and all its later ones. If they never changed, that's all of its periods. Any change counts, including a `BACKWARDS` and one in the `REPLACE`'s last digits. Each `REPLACE` starts a new meter, even under a number that has served there before, and voiding it brings the periods back.

### Judging

- A replacement's last use is judged once, by the history as it stood just before. Nothing is expected on the date that the dials were last seen, so three more units on that date are a possible leak.
- An estimate counts as "earlier" until someone next sees the dials.
- A `CONFIRM` gets `too-far-back` only if no other error applies.
- A property has one open `READ-AGAIN`. A later one replaces it, unless that's for `wrong-length`, and adding, voiding or taking back one of the property's entries ends it.

### Meters and entries

- If a replaced meter goes back into service at another property, its dates at the two aren't compared.
- The old meter's digits that get `meter-replaced` include both the entered and the confirmed digits of a corrected reading.
- A voided entry's number isn't used again. Voiding an installation removes the property.
- A `RECORD` is a reading that `UNDO` can take back, but an installation or a replacement isn't. Once a reading is taken back, the entry before it may be taken back on the same terms.

### Callers

- Tokens that are listed under the same name belong to one person, who may `UNDO` with any of them, but each token has only its own role. Readers have no quota.
- A repeat is a request with the same name, id and words.
- A page of `HISTORY`, `LEAKS` or `UNANSWERED` ends early if its next line wouldn't fit in the packet beside the longest id. That takes a long name in `by=`.
