# Notes

## Open questions
SPEC.md is a brief, so these are decided here until the owner says otherwise.

- **Should a replacement print by itself when a slice is removed?** Today the old label is voided
  at once, and the new one waits for the print key, since more slices may follow.
- **Should a label be voided when weight is added after printing?** Today it stands until the
  assistant prints again. The extra may be a lid or an elbow, and the customer isn't overcharged.
- **How is a container told from food?** Weight can't tell them apart, so the first load on an empty
  scale is always the container, and the assistant uses a key to say anything else.
- **How are prices rounded?** Each product's price is rounded to the nearest cent, with a half going
  up, and the total is the sum of those.

## Rules that must always hold
1. A label is issued only for a weight that has settled, and never for a bump or a silent sensor.
2. The container is subtracted from every label.
3. A package's item weights add up exactly to its net grams.
4. A replacement label always voids the earlier one, so one package never has two valid prices.
5. No label stays valid that charges for more than the package on the scale holds.
6. A printer that runs out loses no sale, and leaves no half-printed label valid.
