# Notes

## Open questions
None.

## Rules that must always hold
1. A label is issued only for a weight that has settled, and never for a bump or a silent sensor. Its weight
   is within the wobble of every reading for a whole settling time.
2. The container is subtracted from every label. That stops at a tub with no food that's lifted off
   while something stays on the pan, which comes back as food until `container_weighs` corrects it.
3. A package's item weights add up exactly to its net grams.
4. A replacement label always voids the earlier one, so one package never has two valid prices,
   however often and in whatever order packages come back.
5. No label stays valid that charges for more than the package on the scale holds. That stops at a slice
   that's removed under the container key before any rise has settled, or that's no heavier than what was
   added, give or take the wobble.
6. A printer that runs out loses no sale, and leaves no half-printed label valid. That stops at the 50
   kept packages: one that's forgotten loses the label that it was waiting for.
7. Handing a package over never voids its label, when the pan then settles empty, or more than the wobble
   below both its containers and its food plus its lightest containers.
8. The next customer is then charged for nothing of that package, or of what it left on the pan. That
   stops at a swap while the sensor is silent, and at a `container_weighs` that leaves the leftover out.
9. A label's id is never used again, even when its number is, and is voided at most once.
10. A label's price per kilogram is the one that was last keyed for that product in that package, on
    the scale or off it. Off it, only the keys since a load last left the scale count.
11. Going above the old weight never hides an unexplained loss.
12. A package whose food and lightest containers could all still be on the pan is never taken for a
    leftover.
13. Nothing that's keyed or weighed for another sale changes a kept package, its prices or its label.
14. The assistant never has to write or key a package number of more than three digits.
15. A package has the same number for as long as it's on the scale or kept, and no other that's on the
    scale or kept has it.
16. `cancel` reaches a package that has left only on a settled, empty scale.
17. A bumped package that rests within the wobble of its weight keeps its label.

## Other rules
- By default a weight settles when its readings stay within 2 g for 600 ms. The sensor is silent
  after 250 ms, or if the clock goes backward, and a weight within 4 g of zero is an empty scale.
- A load that has come to rest by the time that the settling time is up, and stays within the wobble of the
  package's last weight, its approved weight or its weight without the chosen product, counts as that weight,
  whatever readings led up to it. So a label can be off by up to the wobble. Such a load may take up to twice
  the settling time. If it strays meanwhile, it's weighed as it reads. Under the container key, or after a dip
  to empty, only the last weight counts in this way.
- A load that's near several of those weights counts as the approved one, or else the one without the chosen
  product, or else the last. But one that would take away approved food comes after the last.
- A new package's first load is weighed as it reads, whatever the last package weighed.
- Weight can't tell a container from food, so the first load on an empty scale is always the
  container, and the assistant uses a key to say anything else.
- Everything that's placed before a product is chosen is container. So is any loss from a package
  that holds no food.
- The product and container keys are refused while a package's weight is moving. The print key waits.
- The print key is for the next settled weight. If the printer isn't ready, the label waits, and is
  printed only while the package holds just that. With nothing to sell, the key is forgotten.
- Whatever would void a label also withdraws one that's waiting, and the print key is needed again.
- Pressing print again does nothing while the valid label is right.
- The print key ends the container key and clears the targets, once the weight that it's for has
  settled. A label that comes out later does neither, so the printer's timing can't turn a lid into food.
- Removing a slice after printing voids the label at once. The new one waits for the print key,
  since more slices may follow.
- A label stands when weight is added after printing, until the assistant prints again. The extra
  may be a lid or an elbow, and the customer isn't overcharged.
- Each product's price is rounded to the nearest cent, with a half going up, and the total is the
  sum of those.
- If more is removed than the chosen product weighs, any label is voided, and nothing is printed until
  enough weight is back, up to the package's old weight, or a key explains it.
- Once weight has been added under the container key to a package with food, its containers may fall back
  only to what they weighed before that first rise, less the wobble. A greater fall is too much removed
  too. Each press of the key starts afresh, even one that counts for a package that comes back.
- Above the old weight the loss stands, and the prompt gives it from the old weight down to the lowest
  that has settled since. A product or container key then gives the rise since that lowest weight to
  what was in force before the key, and takes the loss from what it names. If that weighs too little,
  counting any rise that it has just had, the key is refused as an impossible weight.
  `container_weighs` is always refused that way there.
- When a product key explains a loss that's within the wobble of all of that product, exactly all of it has
  gone. Above the old weight, the difference goes with what was added since. Below it, the load counts as the
  package's weight without that product. If a reading is more than the wobble from that, rule 1 wins: the
  difference is container instead, or is still a loss if the load is lighter and has other food. The same
  goes where that weight would be an empty scale.
- An unexplained loss stays with a lifted package. If it comes back above its old weight, only a key
  that's pressed after the same-package or recall key explains the loss. If it also left above that
  weight, a product or container key that was pressed while it was away isn't put in force, though
  its price or target counts.
- Choosing a product again at another price changes the price of all of it, and voids its label.
  A package that comes back takes the last price that was keyed for each of its products since a load
  last left, even if another product was chosen afterward, and a changed one voids its label then.
- `cancel` is refused as not settled, and changes nothing, while the weight is moving, too heavy or below
  zero, or the sensor is silent.
- Canceling voids the label and makes the whole load container. It keeps the package's number.
  On an empty scale, it forgets the last package to leave if that has no label, or withdraws its
  waiting replacement. But if a product is chosen or the container key is in force there, it only clears
  the keys.
- A package has left once the scale settles empty, or dips to empty and settles at any weight but the
  last that was accounted for. Its label stays valid.
- The last 50 packages that left with a product chosen and haven't come back are kept, even empty tubs.
  When a 51st leaves, the one that left earliest is forgotten, and its label stays valid.
- The same-package key, `cancel` and the prompts that ask about a lifted package speak of the last to
  leave with a product chosen. Once that's back or forgotten, they don't move on to an earlier one.
- A package outlasts a silent sensor, however long the silence. The next settled weight is its weight.
- A tub with no food can't leave while something stays on the pan, since that weighs just like a hand
  letting go of it.
- `container_weighs` is the weight of all the containers, with any leftover.
- A labelled package is asked about only at its old weight, unless a replacement is waiting. One that
  comes back lighter isn't asked about, and is a new package unless a key brings it back.
- A package's lightest containers are the least that they have weighed while it held food, since it was
  begun or canceled. A hand that rests long enough to count as food is food for this too.
- A package that holds food has also left when the weight settles as low as rule 7 says. What remains on
  the pan is the first load of the next package, so it counts as container. Any lesser fall is a removal.
- Under the container key, a load is no leftover if the containers weigh as much as the fall and the
  package has no label, valid or waiting. A print key that's waiting for a settled weight isn't a label.
- A package comes back at its old weight, which is its tare plus net, if the load has settled with every
  reading of the last settling time within the wobble of that, whatever was on the pan in between. The offer
  to recall goes by the same readings. The package keeps its number, and its revisions go on.
- If it isn't at its old weight, it counts as its approved weight or its weight without the chosen product
  wherever it would on the scale, given the keys below. Whether it's too light to be taken back at all is
  judged first, by the weight that the load settled at.
- The product, container and target keys that were pressed since a load last left the scale count for a
  package that comes back, as if they came before its change of weight, except as above for a loss.
  `cancel` clears them.
- The same-package key is refused, as having no package, if the lifted package holds food and the
  load is as low as rule 7 says, even if another sale is under way. Nothing is voided, and the package
  can still come back.
- The recall key is refused, and changes nothing, for the first of these that applies:
  1. There's no settled load: not settled.
  2. The number isn't a kept package's, as none outside 1 to 999 is, or the load is as low as rule 7
     says: no package.
  3. The scale holds food for another sale, or a package that either key brought back, even an emptied
     one, that hasn't been canceled: sale under way.
  4. It isn't confirmed, and the load hasn't settled within the wobble of the old weight. The refusal
     gives that weight.
- The same-package key is refused as a sale under way too, while the scale holds a recalled package.
- A tub so light that it comes back reading as an empty scale is noticed only if it was the last to leave.
- Voiding by number voids a kept package's valid label and withdraws any that's waiting, whatever the
  scale and printer are doing. The package stays kept. It's refused as no package for any other number,
  even the one on the scale, and as no label if there's nothing to void or withdraw. It doesn't ask first,
  though a number that's keyed from an older tub names whichever kept package has it now.
- A kept package is owed a label if one is waiting for it, which includes one that the printer spoiled
  after it left, but not one that's still in the printer. It's printed only once the package is back.
- An empty scale with no product chosen asks for a package back whenever one is owed and there's paper.
  It also asks for the last to leave once that's been voided by number.
- Where the prompt would ask for a product or for the same package, it offers to recall an owed package
  whose old weight the load is within the wobble of, with or without paper. If several match, it gives
  no number. If the only match is the last to leave, it asks for the same package.
- Replies, labels, the owed list, the offer to recall and the keys all use a package's number, which is
  from 1 to 999. A label's id has the package's serial instead, which starts at `first_package` and only
  grows. The number is the serial with 999 added or taken away until it's in range.
- Numbers count upward, and start again from 1 after 999. They have gaps, since every load that leaves
  the scale uses one, and the next package passes over any that's on the scale or kept as the load leaves.
- A slice's weight is the median of that product's last five rises, in this and earlier sales. Falls
  take back the latest rises, each once all of it has gone. If one more slice would be just as far
  from the target as none, it isn't suggested.
