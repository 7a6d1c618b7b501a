# Notes

## Open questions about the spec
- **What do the two servers send?** The spec gives no API, so README.md defines one for each.
- **Which time ties a receipt to a part?** We take it that a receipt says when its part was
  submitted, as SMPP's do. The time of delivery can't tell two uses of an identifier apart, since a
  phone may be off for days.
- **Is a message partial if none of it arrived?** We count it in a fourth column, "failed".
- **What if the carrier says that one part was both delivered and failed?** We believe neither, and
  the part is unresolved.
- **What is wording compared with?** With a text of as many characters that all take one unit.

## Rules that must always hold
1. A message counts as delivered only when every part does.
2. A late interim receipt never undoes a final one. The order of receipts makes no difference.
3. No receipt serves two parts, and none is given to a part by a guess.
4. A character that takes two units is never divided between parts.
5. A text is never said to need more parts than it does, so no overcharge is hidden.
6. No shilling is blamed twice: the overcharge and the cost of wording never exceed the bill.
7. No report is printed from half of the data.
