# Notes

## Open questions
None.

## Rules that must always hold
README.md explains the words, and its limits say where weight alone can't keep these rules.

1. A label is issued only for a weight that has settled, and never for a bump or a silent sensor. Its weight
   is within the wobble of every reading for a whole settling time.
2. The container is subtracted from every label.
3. A package's item weights add up exactly to its net grams.
4. A replacement label always voids the earlier one, so one package never has two valid prices,
   however often and in whatever order packages come back.
5. No label stays valid that charges for more than the package on the scale holds.
6. A printer that runs out loses no sale of a package that's on the scale or kept, and leaves no half-printed
   label valid.
7. Handing a package over never voids its label, when the pan then settles empty or with a leftover. The next
   customer is charged for nothing of that package, or of what it left on the pan.
8. A package whose food and lightest containers could all still be on the pan is never taken for a leftover.
9. A label's id is never used again, even when its number is, and is voided at most once.
10. A label's price per kilogram is the one that was last keyed for that product in that package, on
    the scale or off it. Off it, only the keys since a load last left the scale count.
11. Going above the old weight never hides an unexplained loss.
12. Nothing that's keyed or weighed for another sale changes a kept package, its prices or its label. So
    `cancel` reaches a package that has left only on a settled, empty scale.
13. A package's number has at most three digits. It stays the same for as long as the package is on the scale
    or kept, and no other that's on the scale or kept has it.
14. A bumped package that rests within the wobble of its weight keeps its label.

## Other rules

### Weighing
- By default a weight within 4 g of zero is an empty scale. The sensor is silent after 250 ms, or if the clock
  goes backward. A package outlasts any silence, and the next settled weight is its weight.
- A load that's within the wobble of one of the package's own weights by the time that the settling time is up,
  and stays there, counts as that weight, whatever readings led up to it. If it strays, it's weighed as it reads.
  Under the container key, or after a dip to empty, only the old weight counts in this way.
- Near several, it counts as the approved weight, or else the weight without the chosen product, or else the old
  weight. But one that would take away approved food comes after the old weight.
- A new package's first load is weighed as it reads, whatever the last package weighed.

### Containers and products
- Everything that's placed before a product is chosen is container. So is any fall in a package with no food.
- The product and container keys are refused while a package's weight is moving. The print key waits.
  A key that's refused changes nothing.
- The container key stays in force until a product key, `container_weighs` or `cancel`, or until the print key
  approves a weight.
- `container_weighs` gives the weight of all the containers, and the chosen product makes up the difference.
- Choosing a product again at another price changes the price of all of it, and voids its label. Half a cent
  is rounded up.
- A slice's weight is the median of that product's last five rises, in this and earlier sales. Falls take back
  the latest rises, each once all of it has gone. If one more slice would be just as far from the target as none,
  it isn't suggested.

### Losses
- Once weight has been added under the container key to a package with food, its containers may fall back only
  to what they weighed before that first rise, less the wobble. A greater fall is a loss. Each press of the key
  starts afresh, even one that counts for a package that comes back.
- A loss lasts until enough weight is back, up to the old weight, or until a key names what it came from. Above
  the old weight, the prompt gives it down to the lowest weight that has settled since. A product or container
  key then gives the rise since that weight to what was in force before the key, and takes the loss from what
  it names. If that weighs too little, counting the rise, the key is refused as an impossible weight, as
  `container_weighs` always is there.
- When a product key takes out all of a product, the gram or two of difference goes with what was added since.
  Below the old weight, the load counts as the package's weight without that product. If rule 1 forbids that, or
  it would be an empty scale, the difference is container, or is still a loss if the load is lighter and has
  other food.

### Printing
- A print key is forgotten if there's nothing to sell at the next settled weight, and does nothing while the
  valid label is right. Approving a weight clears the targets and ends the container key. A label that comes
  out later does neither, so the printer's timing can't turn a lid into food.
- A waiting label is printed only while the package is on the scale and holds just what was approved. Whatever
  would void a label also withdraws one that's waiting, and the print key is needed again. `void_label` also
  withdraws a print key that's waiting for the weight.
- A label stands when weight is added after printing, until the assistant prints again.
- A label that the printer spoils after its package has left is owed. One that's still in the printer isn't.

### Leaving
- A package has left once the scale settles empty or with a leftover, or dips to empty and settles at any weight
  but its old one. Its label stays valid, even once the package is forgotten. An empty tub is kept too.
- A load is a leftover if the package holds food, and the load is more than the wobble below both its containers
  and its food plus its lightest containers. Those are the least that they have weighed while it held food, or a
  hand that counted as food, since it was begun or canceled. A leftover is the next package's first load.
- Under the container key, a load is no leftover if the containers weigh as much as the fall and the package has
  no label, valid or waiting. A print key that's waiting for a settled weight isn't a label.
- A package's number is its serial, with 999 added or taken away until it's from 1 to 999. Serials start at
  `first_package`. Every load that leaves uses one, and the next package passes over any whose number is on the
  scale or kept as the load leaves.

### Coming back
- `same_package`, `cancel` and the prompts about a lifted package speak of the last to leave with a product
  chosen. Once that's back or forgotten, they don't move on to an earlier one.
- A package comes back with its number, its revisions, its targets and any loss. It counts as its old weight if
  every reading of the last settling time is within the wobble of that, whatever was on the pan in between.
  Otherwise it counts as a lighter one of its own weights wherever it would on the scale. A tub so light that it
  reads as an empty scale is noticed only if it was the last to leave.
- The product, container and target keys since a load last left count for it, as if they came before its change
  of weight, and it takes the last price that was keyed for each of its products. But above its old weight, only
  a key that's pressed once it's back explains a loss. If it also left above that weight, a product or container
  key from meanwhile isn't put in force, though its price or target counts.
- `recall` is refused for the first of these reasons that applies:
  1. There's no settled load: not settled.
  2. The number isn't a kept package's, or the load, at the weight that it settled at, is light enough to be that
     package's leftover: no package.
  3. The scale holds food for another sale, or a package that either key brought back, even an emptied one, that
     hasn't been canceled: sale under way.
  4. It isn't confirmed, and the load isn't within the wobble of the old weight. The refusal gives that weight.
- `same_package` is refused as not settled, then as no package for a leftover, then as a sale under way if the
  scale holds food or a recalled package, and then as no package if the last to leave isn't kept.
- Where the prompt would ask for a product, it asks about the last to leave if that has no label or is waiting
  for a replacement, and otherwise only at its old weight. It offers to recall an owed package instead, with
  or without paper, if the load is within the wobble of that one's old weight. If several match, it gives no
  number. If the only match is the last to leave, it asks for the same package.

### Canceling and voiding
- `cancel` is refused as not settled while the weight is moving, too heavy or below zero, or the sensor is silent.
  Otherwise it voids the label, clears the keys and makes the whole load container, under the same number. On an
  empty scale with no product or container key in force, it forgets the last package to leave if that has no
  valid label, and otherwise withdraws its waiting replacement.
- `void_package` voids a kept package's label and withdraws any that's waiting, without asking, whatever the scale
  and the printer are doing. The package stays kept, and needs a label again. The key is refused as no package for
  any other number, even the one on the scale, and as no label if there's nothing to void or withdraw.
