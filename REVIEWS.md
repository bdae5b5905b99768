# Reviews

## 2027-01-09, at 59d81ba
I read the code and its claims, and sent about 50 scripts through the built C library. They tried numbers
going round, 51 packages leaving, owed packages of the same weight, the paper running out on a package
that's away, leftovers, the edges of the wobble and the capacity, a silent sensor, a clock that goes back,
and keys pressed twice or on a moving load. The three-digit numbers held, except as in bug 2. The soak,
with 50 packages of 999 products, takes 1.4 s.

The inputs below are lines for hosts/c/counter.c, with first package 1. A bare number is `hold` that
weight, and `bump` is a single reading. "Sold" is `0, 12, ham, 112, print, printed`, which gives label 1.1
for 100 g of ham. "Owed" is `paper-out, 0, 12, ham, 112, print, 0`, which leaves that ham owed as #1.

### Bugs, worst first
**1. Canceling one sale can lose an earlier customer's owed label.**
- Input: Owed, `12, cheddar, 92, bump 140, cancel, cancel, 92, 0, paper-loaded, 112, recall 1`.
- Right: #1 stays owed, and the recall prints ham 100 g, $1.89, as it does without the bump. `cancel`
  forgets a package only on an empty scale, and the cheddar was on it. See rules 6 and 13 in NOTES.md.
- Seen: the second `cancel` drops #1 from the owed list with no warning, and the recall is refused as no
  package. Two presses do the same while the sensor is silent. One is enough if the next load hasn't
  settled yet (Owed, `bump 300, cancel`) or is too heavy (Owed, `16000, cancel`). A waiting replacement
  is withdrawn in the same way (Sold, `paper-out, 132, print, 0, bump 132, cancel`).

**2. A package that's canceled as it's lifted passes its number and serial to the next customer.**
- Input: Sold, `0, 12, cheddar, 92, print, printed, 0, 112, recall 1, bump 60, cancel, 0, 30, olives, 180,
  print`.
- Right: the olives are a new package, #4, with label 4.1. Numbers count upward, and NOTES.md says that
  every load that leaves uses one.
- Seen: the number goes back to 1, and the olives get label 1.2, as if it replaced the ham's 1.1. So two
  tubs are marked 1. It needs no recall: Sold, `bump 60, cancel, 0, 12, cheddar, 92, print` gives 1.2 too.

**3. One gram of wobble changes the label of a package that comes back lighter.**
- Input: `0, 12, ham, 112, cheddar, 132, 0, 113, same, print`. The cheddar came out while the tub was off.
- Right: ham 100 g, $1.89, as without `0` and `same`. NOTES.md says that a weight within the wobble of the
  weight without the chosen product, or of the approved weight, counts as that weight.
- Seen: ham 100 g and cheddar 1 g, $1.90. With 111 for 113 it says "Put back 21 g", `cheddar` doesn't answer
  that, and `ham, print` gives ham 79 g and cheddar 20 g. For the approved weight, Sold, `300, 0, 111, same`
  voids the label, which Sold, `300, 111` doesn't.

**4. A lean that's taken back still changes the advice on slices.**
- Input: `0, 12, ham, target 143, 42, 72, 102, 122, 142, 400, 142`.
- Right: "Press print", as before the lean. The fall took that rise back, so the last five are still 30, 30,
  30, 20 and 20 g, and their median would overshoot.
- Seen: "One more slice". A lean in three stages loses the slice's weight altogether, which a comment in
  src/slices.tests allows, but NOTES.md doesn't.

### Gaps for the owner to decide
Each follows the written rules, and I saw each one happen.

| Input | What it does to a user |
|-|-|
| Sold, `container, 117, 102, print` | A slice removed after a lid went on counts as container. The 100 g label stays valid for 85 g, and the prompt says to take it. The key stays in force through a handover and a recall, too. |
| Owed, `7, paper-loaded, 119, confirm 1, print` | Someone else's 7 g leftover is sold as ham: 107 g, $2.02. `same` does it with no confirming. |
| Sold, `bump 124, 12, 92, print` | A swap with no dip to empty voids the last customer's label, and sells the next food as ham. So does a swap while the sensor is silent. |
| Sold, `bump 0, cancel` | Until the empty scale settles, `cancel` voids the label of a customer who has gone. |
| Sold, `0, 12, same` | One wrong key on the next empty tub voids that label too, without asking. |
| Sold, `10`, or `0, 5, ham, 105, print, printed, 3` | A leftover near the tub's weight, or crumbs under a light sheet, voids the label at handover. |
| Sold, `0, 112, ham, tare 12, print` | A tub that comes back without its key has two valid labels. |
| `0, 7, ham, 19, 119, print` | On a leftover, a tub that follows the product key is sold as food. |
| `0, 12, ham, 112, cheddar, 132, 102, ham, print` | All the cheddar and 10 g of ham came out together, but one product takes the whole loss: ham 70 g, cheddar 20 g. |
| `0, 12, ham, 112, cheddar, 92, 112, print` | Cheddar that just makes up a loss of ham is sold as ham. |
| Sold, `container, 300, print, 112` | A hand that lets go after printing voids the label. |
| Owed, then `12, ham, 0` 50 times | The owed package is forgotten with no warning, in favor of empty tubs. |
| Sold, 0, 998 more loads, a sale, `0, void 1` | The old tub's number voids the new package's label. NOTES.md already asks about this. |
