# Reviews

Of the bugs below, only 4 and 7 are still open. The gaps stand, except for Sold, `container, 117, 102, print`
and Sold, `bump 0, cancel`.

## 2027-01-09, at 59d81ba
I read the code and its claims, and sent about 50 scripts through the built C library. They tried numbers
going round, 51 packages leaving, owed packages of the same weight, the paper running out on a package
that's away, leftovers, the edges of the wobble and the capacity, a silent sensor, a clock that goes back,
and keys pressed twice or on a moving load. The three-digit numbers held, except as in bug 2. The soak,
with 50 packages of 999 products, takes 1.4 s.

The inputs below are lines for hosts/c/counter.c, with first package 1. A bare number is `hold` that
weight, and `bump` is a single reading. "Sold" is `0, 12, ham, 112, print, printed`, which gives label 1.1
for 100 g of ham. "Owed" is `paper-out, 0, 12, ham, 112, print, 0`, which leaves that ham owed as #1.

### Bugs, worst first
**1. Canceling one sale can lose an earlier customer's owed label.**
- Input: Owed, `12, cheddar, 92, bump 140, cancel, cancel, 92, 0, paper-loaded, 112, recall 1`.
- Right: #1 stays owed, and the recall prints ham 100 g, $1.89, as it does without the bump. `cancel`
  forgets a package only on an empty scale, and the cheddar was on it. See rules 6 and 13 in NOTES.md.
- Seen: the second `cancel` drops #1 from the owed list with no warning, and the recall is refused as no
  package. Two presses do the same while the sensor is silent. One is enough if the next load hasn't
  settled yet (Owed, `bump 300, cancel`) or is too heavy (Owed, `16000, cancel`). A waiting replacement
  is withdrawn in the same way (Sold, `paper-out, 132, print, 0, bump 132, cancel`).

**2. A package that's canceled as it's lifted passes its number and serial to the next customer.**
- Input: Sold, `0, 12, cheddar, 92, print, printed, 0, 112, recall 1, bump 60, cancel, 0, 30, olives, 180,
  print`.
- Right: the olives are a new package, #4, with label 4.1. Numbers count upward, and NOTES.md says that
  every load that leaves uses one.
- Seen: the number goes back to 1, and the olives get label 1.2, as if it replaced the ham's 1.1. So two
  tubs are marked 1. It needs no recall: Sold, `bump 60, cancel, 0, 12, cheddar, 92, print` gives 1.2 too.

**3. One gram of wobble changes the label of a package that comes back lighter.**
- Input: `0, 12, ham, 112, cheddar, 132, 0, 113, same, print`. The cheddar came out while the tub was off.
- Right: ham 100 g, $1.89, as without `0` and `same`. NOTES.md says that a weight within the wobble of the
  weight without the chosen product, or of the approved weight, counts as that weight.
- Seen: ham 100 g and cheddar 1 g, $1.90. With 111 for 113 it says "Put back 21 g", `cheddar` doesn't answer
  that, and `ham, print` gives ham 79 g and cheddar 20 g. For the approved weight, Sold, `300, 0, 111, same`
  voids the label, which Sold, `300, 111` doesn't.

**4. A lean that's taken back still changes the advice on slices.**
- Input: `0, 12, ham, target 143, 42, 72, 102, 122, 142, 400, 142`.
- Right: "Press print", as before the lean. The fall took that rise back, so the last five are still 30, 30,
  30, 20 and 20 g, and their median would overshoot.
- Seen: "One more slice". A lean in three stages loses the slice's weight altogether, which a comment in
  src/slices.tests allows, but NOTES.md doesn't.

### Gaps for the owner to decide
Each follows the written rules, and I saw each one happen.

| Input | What it does to a user |
|-|-|
| Sold, `container, 117, 102, print` | A slice removed after a lid went on counts as container. The 100 g label stays valid for 85 g, and the prompt says to take it. The key stays in force through a handover and a recall, too. |
| Owed, `7, paper-loaded, 119, confirm 1, print` | Someone else's 7 g leftover is sold as ham: 107 g, $2.02. `same` does it with no confirming. |
| Sold, `bump 124, 12, 92, print` | A swap with no dip to empty voids the last customer's label, and sells the next food as ham. So does a swap while the sensor is silent. |
| Sold, `bump 0, cancel` | Until the empty scale settles, `cancel` voids the label of a customer who has gone. |
| Sold, `0, 12, same` | One wrong key on the next empty tub voids that label too, without asking. |
| Sold, `10`, or `0, 5, ham, 105, print, printed, 3` | A leftover near the tub's weight, or crumbs under a light sheet, voids the label at handover. |
| Sold, `0, 112, ham, tare 12, print` | A tub that comes back without its key has two valid labels. |
| `0, 7, ham, 19, 119, print` | On a leftover, a tub that follows the product key is sold as food. |
| `0, 12, ham, 112, cheddar, 132, 102, ham, print` | All the cheddar and 10 g of ham came out together, but one product takes the whole loss: ham 70 g, cheddar 20 g. |
| `0, 12, ham, 112, cheddar, 92, 112, print` | Cheddar that just makes up a loss of ham is sold as ham. |
| Sold, `container, 300, print, 112` | A hand that lets go after printing voids the label. |
| Owed, then `12, ham, 0` 50 times | The owed package is forgotten with no warning, in favor of empty tubs. |
| Sold, 0, 998 more loads, a sale, `0, void 1` | The old tub's number voids the new package's label. NOTES.md already asks about this. |

## 2027-01-09, at 1049d57
A second look at the same code, so the four bugs above are still open. I sent about 60 scripts through the
built C library: wobble while a loss is unexplained, how a load comes to rest, wrong recalls, very light
containers, and the limits in README.md that aren't listed above. I also played sales on simulated sensors
that smooth or ring. The C side held. Memory stayed under 2 MB over 1.5 million sales, two counters ran at
once and changed threads cleanly under the address sanitizer, an unknown `kind` or a bad label id aborts as
README.md says, and `stet release --lib c` passes.

Inputs are written as above, and the bugs' numbers go on from there.

### Bugs, worst first
**5. One gram of wobble during a loss brings a label for food that was taken out.**
- Input: `0, 12, ham, 112, cheddar, 11, 132, ham`. The customer wants cheddar instead, so all the ham comes
  out and the tub is refilled. The emptied 12 g tub reads 11.
- Right: `ham` is accepted, and `print` gives only cheddar 120 g, $1.74. It does with 12 for 11, or if the
  ham comes out before `cheddar` is pressed. A load at rest may differ by 2 g, and the owner has already had
  this label mended once, as fault 1 of the ticket in 778210c.
- Seen: "Choose what 101 g was removed from", and `ham`, `container` and `tare 12` are each refused as an
  impossible weight. `cheddar` is accepted, and `print` then gives ham 100 g and cheddar 20 g, $2.18, for a
  tub with no ham. With 13 for 11, the label has ham 1 g and cheddar 119 g. Before the refill, at 11, `ham`
  doesn't answer the prompt either. Unlike in bug 3, the package never leaves the scale.

**6. A bump or a lean that dies away gradually changes a package that nothing was added to or taken from.**
- Input: `0, 12, ham, bump 114, 112, print, printed, bump 140, bump 110, 112`. The load rests at exactly 112 g
  both times, and the last reading before that is 2 g off.
- Right: the label stands, as it does without `bump 110`. SPEC.md has the library separate settled weights
  from bumps. It counted 113 g and then 111 g, and NOTES.md says that a weight that settles within the
  wobble of the last or the approved weight counts as that weight.
- Seen: label 1.1, for 101 g, is voided, and the next has 99 g. The same readings do other harm:
  - `0, 12, ham, bump 110, 112, cheddar, 400, bump 114, 112, print` charges for 2 g of cheddar that was
    never added.
  - `paper-out, 0, 12, ham, bump 110, 112, print, 400, bump 114, 112, paper-loaded` doesn't print the
    waiting label, after a lean to change the roll.
  - With `bump 0` for `bump 140` in the first input, the package is taken for the next customer's.
- How often depends on the sensor. On a simulated one that closes 60% of the gap with each reading, 17% of
  leans held back the waiting label, or 2% with a gram of noise. On one that rings, 3% of bumps voided the
  label, or 0.2% with noise. On one that jumps straight to the weight, none did. Note that src/scale.tests
  expects this, in "an expected weight is kept only if every reading is near it".

**7. Keying a product again at the same price voids its label, if `is_sliced` differs.**
- Input: Sold, and then a product key with ham's code and price and `is_sliced` false, as for ham ends. The
  small caller has no such key, so I added one to a copy.
- Right: the label stands, as it does after `ham`. deli.h says that products with the same code are the same
  product. README.md lists as proved the only reasons for a void, and none of them applies.
- Seen: label 1.1 is voided. An owed label is withdrawn too: Owed, `paper-loaded`, that key, `112, recall 1`
  prints nothing.

### More gaps for the owner to decide
Each follows the written rules, and I saw each one happen.

| Input | What it does to a user |
|-|-|
| Sold, `0, 12, 0, cheddar, 162, same, print` | A tub that's weighed before its product key and filled off the scale isn't kept, so `same` means the last customer's. Their label is voided, and 150 g of cheddar sells as ham 100 g and cheddar 50 g. |
| Owed, `12, cheddar, 112, print, 0, 112, recall 1, recall 2, cancel` | After a wrong recall, the small caller says "cancel this sale first". That loses the other customer's owed label, or voids a valid one. Lifting the tub off wouldn't, but no key undoes a recall. |
| Owed, `12, cheddar, 112, 0, paper-loaded, 112` | The cheddar comes back unlabelled, and the prompt offers only to recall the ham, which weighs the same. That prints the ham's label for it. |
| `0, 12, ham, 112, 0, cheddar, 112, 0, 132, same, print` | A tub that's put back and lifted again before `same` becomes another package, so its ham is free. |
| `0, 40, ham, 55, container, 20, 50, cheddar, 130, print` | An unlabelled package leaves a heavy leftover under the container key, and the next customer pays for its ham. |
| `0, 12, ham, 112, cheddar, 132, 102, 122, print` | New cheddar that makes up only part of the fall ends the prompt too. Ham 90 g and cheddar 20 g sell as 100 g and 10 g. |
| Sold, `bump 3, 92` | The tub lifts for an instant as a slice is pulled off. The 100 g label stays valid for 80 g, and the prompt asks only for a product. |
| Sold, `bump 0, 113` | A quick swap for a full tub of about the same weight gets "Take the package", though it has no label. |
| `0, 12, ham, 112, container, 150, print, printed, 112, print` | A light hand on the lid lets go after printing, and the new label has 62 g for 100 g. |
| `paper-out, 0, 12, ham, 112, print, 117, 0, paper-loaded, 117, recall 1, print` | A lid went on without its key. The owed list says 100 g, the recall prints nothing, and `print` charges for 105 g. |
| `0, 4, ham, 24, 44, 64, 84, 104, print` | A sheet of 4 g or less reads as an empty scale, so the first slice is the container: 80 g for 100 g. |
| `0, 6, ham, 0, 4, cheddar, 16, 96, print` | After a light sheet is lifted, crumbs are taken for it, so the next tub is sold as food: 90 g for 80 g. |
| `4, 116, ham, tare 12, print` | Crumbs that count as an empty scale are charged for after `container_weighs`: 104 g for 100 g. |
| `0, ham, 6, 12, 112, print` | After an early product key, a tub that's still partly held when it settles is partly sold as food. |
| Sold, `0, paper-out, 12, cheddar, 92, print, 0`, then a restart with first package 2 | The owed #2 is lost, and README.md's rule for `first_package` lets the very next tub be marked 2 as well. |
