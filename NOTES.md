# Notes

## Open questions
The spec is a brief, so these were decided here. The owner may want them otherwise.

- **Where do the numbers go?** The spec names five fields. The house number begins the street
  field, and the postal code ends the town field.
- **What is a spare field?** An extra field that any of the five can continue in. Its text begins
  with a tag, such as `S:` for the street, so the equipment has to accept a colon.
- **Does the equipment count characters or bytes, and does it need lower case?** Lengths count
  Unicode characters, accents are kept, and everything is written in capitals.
- **What is a delivery point?** The building, unit, house number, street, town and postal code.
  The recipient isn't part of it, so two points have to differ even without their recipients.
- **Which country?** One where the house number comes before the street's name.

## Rules that must always hold
1. No field is longer than the equipment allows.
2. A house number, a unit number or a postal code is never shortened.
3. Two different delivery points never come out identical, and nor do two recipients at one point.
4. A street is spelled the same way in every accepted address within its town.
5. No address is lost: each is either in the fitted directory or in the queue, once.
6. A word is only ever changed to an approved abbreviation, and only an optional word is removed.
7. A name is never shortened into the name of its neighbor, as Old Mill Road into Mill Road.
