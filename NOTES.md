# Notes

## Open questions

- **What if a reading is below an estimate, and the dials really did roll over?** Say the last reading was 9950, the estimate 9990, and the meter shows 0030. The server never decides that by itself. It asks the reader, who has to confirm the rollover in so many words.
- **How long does an estimate count as "earlier"?** Until someone next sees the dials. If it counted for ever, a meter that had once been estimated could never roll over unquestioned.
- **How unusual is unusual?** SPEC.md gives no numbers. Use is usual from half to twice what the season suggests, with two units to spare either way.
- **Where does the history come from?** SPEC.md doesn't say. The office sends meters, past readings, estimates and replacements over the same protocol.

## Rules that must always hold

1. A customer is charged for exactly the units that went through the meter, even if its dials rolled over.
2. Replacing a meter neither loses a unit nor counts one twice.
3. A reading below an earlier estimate is never assumed to be a rollover.
4. The digits that the reader entered are never replaced by a suggestion, unless that reader confirms it.
5. An unusual reading never passes as an ordinary one before the reader has looked again.
6. A reading that the server says it has saved is kept, and counts once, however often the network repeats it.
