# Notes

## Open questions

- **Should rule 18 cover a `READ-AGAIN` that an earlier version of the server left open?** It keeps the suggestions that it was saved with, and one that's an old meter's digits gets `meter-replaced`, as it would by any other command. The reader can send a new `READ`. The alternative is to accept those digits for the new meter.

## Rules that must always hold

1. A customer is charged for exactly the units that went through the meter, even if its dials rolled over.
2. Replacing a meter neither loses a unit nor counts one twice.
3. A reading below an earlier estimate is never assumed to be a rollover.
4. The digits that the reader entered are never replaced by a suggestion, unless that reader confirms it.
5. An unusual reading never passes as an ordinary one before the reader has looked again.
6. A reading that the server says it has saved is kept until it's voided or taken back, and counts once, however often the network repeats it.
7. What a replaced meter showed after it last moved never shapes what's expected.
8. A replacement whose last use is higher than usual is never answered with a plain `OK`.
9. No `CONFIRM` takes the dials back by half a turn or more.
10. Every saved possible leak is in `LEAKS`, once, until the office settles or voids it.
11. Settling never changes anyone's digits, or the units that they're charged.
12. A repeat of a `SETTLE` that succeeded never undoes a newer finding, however late it comes.
13. Every reply fits in one packet, which is taken to be 1,200 bytes, as for a request.
14. An `UNDO` never removes someone else's entry, or one dated before yesterday.
15. After an `UNDO`, the customer is charged just as if that reading had never been saved.
16. Dials that are stated to have gone back by under half a turn are credited exactly those units, wherever zero lies.
17. Nothing that a reader sends removes a possible leak or the office's finding.
18. If nothing has changed at the property since, the reader's `CONFIRM` of any digits that the server suggested is accepted.

## Other rules

- The expected use is the median daily use of the same days in each of the past three years, times the days being judged. A year counts if at least half of its own stretch is known. Failing that it goes by the past 365 days' average, if 28 of them are known, and failing that by the office's yearly figure.
- The same days of an earlier year run between the same two calendar dates. In a year without 29 February, 28 February stands for it. If that leaves no days, it's the one day from 28 February.
- These don't shape what's expected: estimates, possible leaks that aren't settled as `ORDINARY` or `CHANGED`, the periods before one that's settled as `CHANGED`, the period that ends on the date that a meter is replaced, and the periods on both sides of each reading that a `BACKWARDS` on the same meter showed to be too high. Confirmed low use does, unless the next rule leaves it out.
- Once a meter has been replaced, the last period in which its digits changed at that property doesn't shape what's expected, and nor do its later ones. If they never changed, none of its periods do. Voiding the replacement brings them back.
- For that rule, any change of digits counts, however small. The stretch that ends with a `REPLACE`'s last digits is a period too, and going `BACKWARDS` is a change, but an estimate isn't. Each `REPLACE` starts a new meter, even if its number has served there before.
- `CHANGED` leaves out the earlier periods even if another rule leaves out its own. A replacement's own period never counts, so there `ORDINARY` has no more effect than `LEAK`.
- A replacement's last use is judged once, by the history as it stood just before. Nothing is expected on the date that the dials were last seen, so three more units on that date are a possible leak. A replacement that was saved without being judged isn't marked, and its repeat gets its first reply.
- Use is usual from half to twice what's expected, with two units to spare either way.
- High use is read again before it's called a leak if one slip would explain it, or if it's over ten times the expected use plus 20 units.
- An estimate counts as "earlier" until someone next sees the dials.
- A `CONFIRM` gets `too-far-back` only if no other error applies.
- A property has one open `READ-AGAIN`. A later one replaces it, unless that's for `wrong-length`, and adding, voiding or taking back one of the property's entries ends it. A `SETTLE` doesn't.
- A replaced meter may keep its number, or go back into service at another property. Its dates at the two aren't compared.
- The old meter's digits that get `meter-replaced` include both the entered and the confirmed digits of a corrected reading. A replacement that was saved with no record of the `READ-AGAIN` that it ended is taken to have ended none.
- Tokens that are listed under the same name belong to one person, but each has only its own role. Readers have no quota.
- A repeat is a request with the same name, id and words. If the first copy saved no entry or finding, one that comes more than a day later may be treated as new.
- A voided entry is gone, and its number isn't used again. Voiding an installation removes the property.
- `UNDO` goes by the name that a reading was saved under, whichever of that name's tokens sent it. A `RECORD` is a reading too, but an installation or a replacement isn't.
- Once a reading is taken back, the entry before it is the latest again, and may be taken back on the same terms.
- A page of `HISTORY`, `LEAKS` or `UNANSWERED` ends early if its next line wouldn't fit in the packet beside the longest id. That takes a long name in `by=`.
