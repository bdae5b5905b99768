# Deli Scale Sequencer

A library for a C counter program. It works out from a scale's readings and an assistant's keys when
to subtract a container, suggest one more slice, print a label or void one. Your program keeps the
sensor, the keys, the printer and the clock, and forwards their events.

## Try it

    stet build --lib c deli.stet -o dist/c
    cc -O2 -iquote dist/c hosts/c/counter.c dist/c/deli_rt.c dist/c/libdeli.a -pthread -o dist/counter
    dist/counter < hosts/c/session.txt

That small caller reads its events from a script. Here a slice is removed after printing:

    hold 138
      VOID barcode 1.1
      [#1, 126 g] Press print
    print
      LABEL #1, barcode 1.2: ham 101 g, cheddar 25 g, net 126 g, tare 12 g, $2.27
      [#1, 126 g] Printing

And here a package that was weighed with the paper out comes back for its label:

    hold 112
      [#7, 0 g] Recall #5? Or choose a product
      Owed: #5, ham 100 g, weighing 112 g
      Owed: #6, cheddar 80 g, weighing 92 g
    recall 5
      LABEL #5, barcode 5.1: ham 100 g, net 100 g, tare 12 g, $1.89
      [#5, 100 g] Printing
      Owed: #6, cheddar 80 g, weighing 92 g

In a script, `confirm 5` is a confirmed recall, and `void 5` voids by number. The caller's argument is
the first package, so `dist/counter 250748 < hosts/c/numbers.txt` shows the numbers going round:

    recall 1
      LABEL #1, barcode 250750.1: olives 150 g, net 150 g, tare 30 g, $1.80
      [#1, 150 g] Printing

To ship, build with `release` in place of `build`.

## Call it

```c
deli_Settings settings = deli_default_settings();
deli_CounterOrNone made = deli_Counter_new(&settings, first_package);
if (!made.is_some) return 1;  // The settings contradict each other.
deli_Counter *counter = &made.value;

// For each reading, key and report from the printer:
deli_Event event = {.kind = deli_Event_reading, .reading = grams};
deli_Reply reply = deli_Counter_handle(counter, now_ms, &event);
if (reply.orders.void_label.is_some) tell_the_tills(reply.orders.void_label.value);
if (reply.orders.print_label.is_some) start_printing(&reply.orders.print_label.value);
show(reply.prompt, reply.refusal, reply.number, reply.net);
for (size_t i = 0; i < reply.owed.size; i++) show_owed(&reply.owed.data[i]);
deli_drop_Reply(&reply);

// At the end:
deli_drop_Counter(counter);
```

The generated deli.h describes every event, key, prompt and setting. Your program has to:

- **Send readings all the time,** in grams from the sensor's zero, even when they don't change.
- **Carry out the orders of every reply,** the void first. A label is valid from its order until
  it's voided, and its id is the package's serial and a revision.
- **Show and print the `number`,** which is from 1 to 999, and give the tills the label's `id`. Numbers
  are used again, so two valid labels can show the same one. Ids never are.
- **Answer each label** with `printed`, or with `paper_out` and later `paper_loaded`.
- **Keep serials apart across restarts.** The library saves nothing, so pass a `first_package` above
  the `id.package` of every label so far. A package from before a restart can't be reopened.
- **Use a counter from one thread at a time.** An event with an unknown `kind`, or a label id that's
  out of range, aborts the process.

### If your program was written for the long numbers
Rebuild it against the new deli.h, and change these:

| Where | What to change |
|-|-|
| `deli_Reply`, `deli_Owed` | `package` is now `number`, from 1 to 999 |
| `deli_Recall` | `package` is now `number`. Pass the number on the tub |
| The printed label | Print the new `label.number` for people to read, in place of `label.id.package` |
| The `void_package` key | Pass the number on the tub, and not a label's `id.package` |
| The `recall_or_product` prompt | It holds a number, so don't compare it with an `id.package` |
| Restarts | Work out `first_package` from labels' `id.package`, and never from a `number` |

The compiler catches only the first two. Label ids are as they were, in the orders and in `printed`. So a
till needs no change if it gets the whole id, as from a barcode. It mustn't look a label up by its number.

## At the counter

| To | The assistant |
|-|-|
| Sell something | places the tub, presses a `product`, adds the food and presses `print` |
| Be told when to stop | presses `target`. After three slices, the prompts count in slices |
| Add or remove another product | presses that `product` first |
| Answer "too much removed" | puts it back, or presses the `product` that it was, or `container` |
| Start a package again | lets the weight settle, and presses `cancel` |
| Add a lid or a second tub | presses `container` first |
| Sell a tub that's already full, or bare food | places it, and presses a `product` and `container_weighs` |
| Go on with a package that was lifted off | puts it back, and presses `same_package` |
| Go on with an earlier package | puts it back, and presses `recall` with the number on the tub |
| Recall one whose weight has changed | checks the number, and presses `recall` with `is_confirmed` |
| Add another product or a lid while it's off | presses that `product` or `container` before `same_package` or `recall` |
| Correct a price | presses that `product` at the new price, before `same_package` or `recall` if it's off |
| Remove a slice after printing | removes it, which voids the label, and presses `print` |
| Replace a torn label | presses `void_label` and `print` |
| Void a package that was left behind | presses `void_package` with its number, at any time |
| Take back a key on an empty scale | presses `cancel` once. A second press gives up on the last package to leave |
| Carry on when the paper runs out | loads paper, and the label follows by itself |
| Label the packages that left meanwhile | recalls each one in the reply's `owed` list |

Every reply gives the current package's number, to write on the tub. The last 50 packages that left with
a product chosen are kept, until they come back. When a 51st leaves, the earliest is forgotten, and its
label stays valid. `same_package` and `cancel` speak only of the last to leave. The keys that count for a
package that comes back are those since a load last left the scale.

Numbers go up to 999 and start again from 1, passing over any that's still in use. Once a package is
forgotten, a later one can have its number. The keys then mean the later one, so don't void by the
number on a tub from an earlier day.

A scale sees only weight. A hand that's perfectly still weighs like food until it lets go, which then
voids a label that charged for it. A slice that's removed as the package is lifted goes unseen, and
a labelled package that comes back without its key is a new package. If it comes back lighter,
the prompt doesn't ask about it. A mistyped number isn't caught if that package weighs the same. A swap
while the sensor is silent goes unseen too, so the next tub is taken for the same package.
NOTES.md has the finer rules.

After too much has been removed, new food of just the missing weight reads as the old food put back,
and is sold as that. So answer the prompt before adding anything, and before lifting the package.

Weight can't tell a slice from a lid. Once something has been added to food under the `container` key, the
containers can fall back only to what they weighed before it, less the wobble. A greater fall is "too much
removed". A slice still goes unseen if it's no heavier than what was added, give or take the wobble, or
comes out before any rise has settled. So press its `product` first. Each press of `container` starts
afresh, so press it again to take off a tray.

### Something left on the pan
A sheet or a scrap can stay behind when a package is handed over. It's a leftover if the pan settles
more than the wobble below the package's containers, and also more than the wobble below its food plus
the least that its containers have weighed while it held food. Then the package has left, its label
stays valid, and the leftover counts as container for the next one. Weight can't settle every case:

- Anything heavier than that reads as a removal, which can void the label. Under a container of 5 or 6 g,
  so can crumbs that would otherwise count as an empty scale.
- A swap over a leftover needs a pause to settle, or the next tub is taken for the same package.
- With a leftover on the pan, the tub goes on before the product key, or it's charged for as food.
- So is a tub that's lifted off a leftover after the product key, while it's still empty, and put back.
  `same_package` is refused then, so press `container_weighs`.
- A package that comes back onto a leftover goes on before the product key too.
- The weight that's given to `container_weighs` has to include the leftover.
- While the `container` key is in force and the package has no label, valid or waiting, a leftover that
  weighs at least as much as the food reads as a lid coming off, so the package hasn't left.
- Taking off a heavy container reads as a handover if what remains is light enough, as when food goes
  with it, or it was there before the food. The `container` key prevents that only until there's a label.
  The label stays valid, so put the container back and press `same_package`.
- A steady hand counts as container under the `container` key. If it lets go after printing, that can
  read as food removed. The label is voided, and the next one would charge too little. So let go before
  printing, or put it right with `container_weighs`, or with `container` if too much was removed.

## What's proved
These hold for any sequence of events, within the limits under "Where the proofs stop". They're claimed on
`Counter.handle` in deli.stet, and the ones that span several calls are in proofs/harm.stet.

The *wobble* is how far the readings of a load at rest may differ, 2 g by default. A package's *old weight*
is its tare plus net, as last counted. A *loss* is a fall that's more than the chosen product or the
containers could give, which brings the "too much removed" prompt. Food is *approved* once the print key
has been pressed and the weight has settled, and its label is *waiting* until it's ordered. A package's *own
weights* are its old weight, its containers with the approved food, and its weight without the chosen product.

**Weighing**
- A label's net grams plus its tare are within the wobble of every one of the latest readings, which
  ran without a gap for a whole settling time and up to the moment of the order.
- A reading that repeats one of the last settling time without a gap never starts that time again, unless the
  load is still moving and has spread by more than the wobble. Once that time is up, the load has settled, or
  is empty or out of range, unless it has come to rest near one of the package's own weights. Then it takes
  at most twice that time.
- A load that's within the wobble of one of those weights by then, and stays there, is never counted as
  any weight but one of them, whatever readings led up to it. Under the container key, or after a dip to
  empty, that goes only for the old weight.
- A moving load that settles with its readings within the wobble of the package's old weight is still that
  package, and loses no food that was approved. So a label for that food is voided only by a replacement, and
  one that's waiting isn't withdrawn.

**Containers**
- The first load on an empty scale counts as container.
- Every later change of weight goes to the product that was last keyed, and to no other. It goes to
  the containers instead if no product has been keyed, if the container key is in force, or if it's a
  fall in a package with no food.
- Every settled weight is counted in that way, unless it's a loss or would hide one.
- Once weight has been added under the container key to a package with food, it's a loss if the containers
  would fall more than the wobble below what they weighed before that first rise. So no label is ordered or
  stays valid at such a load, until the container key ends or is pressed again.
- Adding weight can't hide a loss. Above the old weight, nothing is counted or printed until a product
  or container key says what was removed. The prompt gives the loss down to the lowest settled weight,
  and what was added since then goes where the earlier keys said. A loss stays with a lifted package.
- A product key for a loss that's within the wobble of all of that product takes out exactly all of it. The
  difference goes with what was added since. If nothing was, the load counts as the package's weight without
  that product. If a reading is more than the wobble from that, or it would be an empty scale, the
  difference is container instead, or is still a loss if the load is lighter and has other food.
- For a package that's taken back, the product and container keys since a load last left count too. The
  exception is one with a loss, which both left and came back above its old weight.
- The container key stays in force for its package until a product key, `container_weighs` or
  `cancel`, or until the print key approves a weight.
- `container_weighs` sets the tare of a package whose weight is accounted for, and changes no product
  but the chosen one.
- On a settled load, the product and container keys are accepted, and so is a possible `container_weighs`
  once a product is chosen. But above the old weight of a package with a loss, `container_weighs` is
  refused, and so is a key that names something too light to explain the loss.
- A label has just the tare and the products that were counted in that way, gram for gram.
- A lid or a second tub that follows the container key adds nothing to the label that the next print
  key brings. That holds until a product key, `container_weighs`, `same_package` or `recall`.
- A leftover that was counted as container is in the tare of every label while it stays on the pan, to
  within the wobble. That holds until the container key, `container_weighs`, `same_package` or `recall`.
  So a package that's taken back on top of another's leftover can be charged for it.

**Prices**
- A label's item weights add up exactly to its net grams. Each is priced to the nearest cent, and the
  prices add up to the total.
- A label's price per kilogram is the one that was last keyed for that product in that package, both
  when it's ordered and for as long as it's valid with the package on the scale. For a package that comes
  back, that includes the keys since a load last left, and no others. Keys that `cancel` has cleared
  don't count.

**Numbers**
- Every number in a reply, on a label, in the owed list or in an offer to recall is from 1 to 999. The keys
  find no package by any other.
- A package has the same number for as long as it's on the scale or kept, and no other that's on the scale
  or kept has it. A label shows its own package's number.
- The first number is `first_package`, brought into range by 999s. Each new package takes the next after
  the newest that wasn't on the scale or kept as the load left. One is always free.

**Valid labels**
- A till that follows the orders never has two valid labels for one package's serial.
- No label id is printed twice, or has a serial below `first_package`. A void is always for a
  label that's valid at the till, so none is voided twice.
- The label of the package on the scale never stays valid while it charges for more of a product than
  was counted, or while a settled weight is unaccounted for. Nor does it while its net grams plus the
  containers are more than the wobble above any reading of a settled load's last settling time.
- A label is voided only for one of those reasons or a new price, by a void key or `cancel`, by a
  replacement that lists something else, or because the printer ran out on it. Keying a product with
  another `is_sliced` counts as a new price here, which is a bug (REVIEWS.md).

**Handing over**
- When a package holds food, and the pan settles empty or light enough to be a leftover, nothing is
  voided, and a new package starts with no product and with what remains as its container. The exception
  is a fall under the container key that's no more than the containers weigh, from a package with no label,
  valid or waiting.
- Otherwise a package is only ever taken to have left if the pan settles empty, or if a reading dips to
  empty and the pan then settles at another weight. So it's never taken for a leftover while the load is
  enough for its food and its lightest containers.
- Unless the printer runs out or `void_package` names another, only the package that the library counts
  as on the scale can have its label voided.
- The same-package key never takes back a package that holds food for a load that's light enough to be
  its leftover. It takes the last to leave back at any other settled load, unless another sale has food
  or the scale holds a recalled package.

**Kept packages**
- A package that leaves with a product chosen is kept until it comes back, is the earliest of 51, or is
  canceled.
- Meanwhile its weights, prices and label don't change, and nothing is printed for it. The exceptions
  are that `void_package` voids its label and withdraws a waiting one, that the printer can spoil its
  label, and `cancel`.
- Of the kept packages, `cancel` reaches only the last to leave. It forgets that if it has no valid label,
  and otherwise withdraws any waiting replacement. It does so only on a settled, empty scale with no
  product or container key in force.
- `cancel` is refused just while the weight is moving, too heavy or below zero, or the sensor is silent.
- A package that's taken back counts as its old weight if the readings of the last settling time are within
  the wobble of that. If not, it counts as a lighter one of its own weights that they're within the wobble
  of, unless the container key is in force, or that would be an empty scale. Any other load is weighed as
  it settled.
- `recall` and `void_package` are refused for just the reasons in NOTES.md, in that order. A recalled
  package has the number that was keyed. `void_package` changes nothing about the package on the scale.
- Every reply lists just the kept packages that have approved items and no valid label for those, in the
  order that they left, with their numbers, their old weights and those items.
- If a kept package holds just what was approved and has no label, recalling it at exactly its old weight
  prints that label. That takes a printer that's ready, and no product keyed or other package brought back.

**The printer**
- It's given one label at a time, and none while it's out of paper. The label that was in it when it
  ran out isn't valid afterward, and no other is voided.
- Running out loses no sale. The print key approves the food that the package holds at the next settled
  weight, if that's accounted for, whatever the printer is doing. Nothing else is ever printed. The
  approval outlasts running out, and stays with a lifted package for as long as that can come back.
- No label waits for food that has gone, for an old price, or while a settled weight is unaccounted for.
- Whenever the printer is ready, and the package on the scale has settled with just what was approved,
  it has a valid label for that. So the print key, or new paper, brings the label at once. Only the
  reply to an accepted `void_package` is left out, since that never prints.

**The rest**
- The `take_package` prompt comes only when a valid label for what the settled package holds is out of
  the printer. An empty scale with no product chosen asks for a package back just when the last to leave
  has no label or is waiting for a replacement, or when any is owed one and there's paper.
- The number of slices that's worked out from a slice's weight is the one that comes nearest to the target.
- No sum overflows and no index is out of range. The counts of packages and revisions are checked at
  run time instead, and abort at 2^56.

### Where the proofs stop
- They speak of readings and keys, and not of what's really on the pan. A lid that goes on without its
  key is food to them. A slice that goes unseen under the container key counts as container, so a label
  that charges for it can stay valid. A package that comes back without its key is another package, and a
  tub that's swapped in with no dip to empty can pass for the same one. "Something left on the pan" has
  more such cases.
- Only 50 packages are kept, so one that's waiting for paper has to come back before it's the earliest of 51.
- A keyed number means the kept package that has it now, whatever tub it was read from.
- Your program has to carry out the orders, and to choose `first_package`.

## What's only tested
- That a load settles while it wobbles, and which weight it's given if it's near none of the package's own, or
  near several.
- That a new package's first load is weighed as it reads, whatever the last package weighed.
- That a quick swap does start a new package, and so does lifting off a tub that has no food.
- Targets, learning a slice's weight, the offer to recall, and the other prompts and refusals.
- The C interface.

tests/shift.tests plays random shifts, with changes of price and an assistant's mistakes, and compares
them with what's really in each tub. tests/shelf.tests does the same for packages that come back in
any order, while the numbers go round. tests/careless.tests presses any key at any time.
tests/wobble.tests draws loads that settle a gram or two off, and bumps that die away in any shape.
test/hosts.sh runs the C caller, and sends two million careless events from C under the sanitizers.
