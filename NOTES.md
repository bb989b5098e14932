# Notes

## Open questions

- **Should any change of a stuck meter's digits count as moving?** It does, however small. If a meter shows 1000 for months and is taken out at 1001, or a misreading of it is put right by `BACKWARDS`, its earlier months of no use still count, as they would for an empty house. The new meter's ordinary use can then be questioned. The alternative is to let the office say in `REPLACE` that the meter had stuck.

## Rules that must always hold

1. A customer is charged for exactly the units that went through the meter, even if its dials rolled over.
2. Replacing a meter neither loses a unit nor counts one twice.
3. A reading below an earlier estimate is never assumed to be a rollover.
4. The digits that the reader entered are never replaced by a suggestion, unless that reader confirms it.
5. An unusual reading never passes as an ordinary one before the reader has looked again.
6. A reading that the server says it has saved is kept, and counts once, however often the network repeats it.
7. What a replaced meter showed after it last moved never shapes what's expected.
8. A replacement whose last use is higher than usual is never answered with a plain `OK`.
9. No `CONFIRM` takes the dials back by half a turn or more.

## Other rules

- The expected use is the median of the same days in each of the past three years, counting a year if at least half of those days are known. Failing that it's the past year's average, if 28 days are known, and failing that the office's yearly figure.
- These don't shape what's expected: estimates, possible leaks, the period that ends on the date that a meter is replaced, and the periods on both sides of each reading that a `BACKWARDS` on the same meter showed to be too high. Confirmed low use does, unless the next rule leaves it out.
- Once a meter has been replaced, the last period in which its digits changed at that property doesn't shape what's expected, and nor do its later ones. If they never changed, none of its periods do. Voiding the replacement brings them back.
- For that rule, the stretch that ends with a `REPLACE`'s last digits is a period too, and going `BACKWARDS` is a change, but an estimate isn't. Each `REPLACE` starts a new meter, even if its number has served there before.
- A replacement's last use is judged once, by the history as it stood just before. Nothing is expected on the date that the dials were last seen, so three more units on that date are a possible leak. A replacement that was saved without being judged isn't marked, and its repeat gets its first reply.
- Use is usual from half to twice what's expected, with two units to spare either way.
- High use is read again before it's called a leak if one slip would explain it, or if it's over ten times the expected use plus 20 units.
- An estimate counts as "earlier" until someone next sees the dials.
- A `CONFIRM` gets `too-far-back` only if no other error applies.
- A property has one open `READ-AGAIN`. A later one replaces it, unless that's for `wrong-length`, and any change to the property's history ends it.
- A replaced meter may keep its number, or go back into service at another property. Its dates at the two aren't compared.
- On the date that a new meter takes over an old one's number, digits that were already reported that day for the old one get `meter-replaced`, unless they're also the new one's last digits.
- Tokens that are listed under the same name belong to one person, but each has only its own role. Readers have no quota.
- A repeat is a request with the same name, id and words. If the first copy saved no entry, one that comes more than a day later may be treated as new.
- A voided entry is gone, and its number isn't used again. Voiding an installation removes the property.
