# Deli Scale Sequencer

This is a library for a supermarket's counter program, which is written in C. Your program keeps the
scale's sensor, the keys, the printer and the clock, and passes on their events. The library works out
when to subtract a container, suggest one more slice, print a label or void one.

## Run a sale

hosts/c/counter.c is a small counter program that reads its events from a script. Build it from this folder:

```sh
stet build --lib c deli.stet -o dist/c
cc -O2 -iquote dist/c hosts/c/counter.c dist/c/deli_rt.c dist/c/libdeli.a -pthread -o dist/counter
```

In this sale, the assistant places a tub of 12 g, presses the ham key, adds 100 g of ham and presses
print. The printer reports that the label is out, and the tub is handed over. Each `hold` sends that
reading for a second.

```sh
dist/counter << END
hold 0
hold 12
ham
hold 112
print
printed
hold 0
END
```

The program repeats each line, and then shows any label, the package's number, its net weight and the prompt:

```text
hold 0
  [#1, 0 g] Place a container
hold 12
  [#1, 0 g] Choose a product
ham
  [#1, 0 g] Add the product
hold 112
  [#1, 100 g] Press print
print
  LABEL #1, barcode 1.1: ham 100 g, net 100 g, tare 12 g, $1.89
  [#1, 100 g] Printing
printed
  [#1, 100 g] Take the package
hold 0
  [#2, 0 g] Place a container
```

hosts/c/session.txt is a longer script. To ship the library, build it with `release` in place of `build`.

## Call it from C

```c
deli_Settings settings = deli_default_settings();
deli_CounterOrNone made = deli_Counter_new(&settings, first_package);
if (!made.is_some) return 1;  // The settings contradict each other.
deli_Counter *counter = &made.value;

// For each reading, key and report from the printer:
deli_Event event = {.kind = deli_Event_reading, .reading = grams};
deli_Reply reply = deli_Counter_handle(counter, now_ms, &event);
if (reply.orders.void_label.is_some) tell_the_tills(reply.orders.void_label.value);
if (reply.orders.print_label.is_some) start_printing(&reply.orders.print_label.value);
show(reply.prompt, reply.refusal, reply.number, reply.net);
for (size_t i = 0; i < reply.owed.size; i++) show_owed(&reply.owed.data[i]);
deli_drop_Reply(&reply);

// At the end:
deli_drop_Counter(counter);
```

The generated dist/c/deli.h describes every event, key, prompt and setting. Your program has these duties:

- Send readings all the time, in grams from the sensor's zero, even when they don't change.
- Carry out the orders of every reply, with the void first. A label is valid from its order until it's voided.
- Answer each label with `printed`, or with `paper_out` and later `paper_loaded`.
- Use a counter from one thread at a time. An event with an unknown `kind`, or a label id that's out of
  range, aborts the process.

**A number is for people.** Each package has a `number` from 1 to 999, which you show, print on the label
and pass to `recall` and `void_package`. Numbers are used again, so two valid labels can show the same one.

**An id is for the tills.** A label's `id` is a revision and its package's serial, `id.package`. It's never
used again, so give the tills the whole id, and never look a label up by its number. The library saves
nothing, so after a restart, pass a `first_package` that's above the `id.package` of every label so far.

## At the counter

These words are used below, with the default settings:

- The *wobble* is how far the readings of a load at rest may differ, which is 2 g. A load has *settled* once
  they have stayed that close for the *settling time* of 600 ms.
- A package's *tare* is the weight of its containers, and its *net* is that of its food. Its *old weight*
  is their sum, as it was last counted.
- The print key *approves* the food at the next settled weight. Its label is *waiting* until it's ordered.
- A *loss* is a fall in weight that the chosen product, or the containers under their key, can't account for.
  The prompt then says that too much was removed.
- The last 50 packages that left with a product chosen are *kept*, so that they can come back. One is *owed*
  a label if that's waiting for it.
- A *leftover* is a sheet or a scrap that stays on the pan after a package has left.

| To do this | The assistant |
|-|-|
| Sell something | places the tub, presses a `product`, adds the food and presses `print`. |
| Be told when to stop | presses `target`. After three slices, the prompts count in slices. |
| Add or remove another product | presses that `product` first. |
| Add a lid or a second tub, or take off a tray | presses `container` first. |
| Sell a tub that's already full, or bare food | places it, and presses a `product` and `container_weighs`. |
| Answer "too much removed" | puts it back, or presses the `product` that it was, or `container`. |
| Correct a price | presses that `product` at the new price. |
| Remove a slice after printing | removes it, which voids the label, and presses `print`. |
| Replace a torn label | presses `void_label` and `print`. |
| Start a package again | lets the weight settle, and presses `cancel`. |
| Take back a key on an empty scale | presses `cancel` once. A second press gives up on the last package to leave. |
| Go on with the last package to leave | puts it back, and presses `same_package`. |
| Go on with an earlier one | puts it back, and presses `recall` with its number, confirmed if its weight has changed. |
| Change a package while it's off the scale | presses that `product` or `container` before `same_package` or `recall`. |
| Void a package that was left behind | presses `void_package` with its number, at any time. |
| Carry on when the paper runs out | writes each number on its tub, loads paper, and recalls each package in the `owed` list. |

NOTES.md has the finer rules.

## Limits

A scale sees only weight, so the library can be misled.

| What happens | What the assistant should do |
|-|-|
| A sheet of 4 g or less reads as an empty scale, so the first slice is taken for the container. | Give the sheet's weight with `container_weighs`. |
| A lid that goes on without its key is charged for as food. | Give the weight of all the containers with `container_weighs`. |
| A perfectly still hand weighs like food, or like a lid under the `container` key. Letting go after printing voids the label, and after that key the next one can charge too little. | Let go before printing. Afterward, use `container_weighs`, or `container` if too much was removed. |
| Under the `container` key, a slice that comes out goes unseen if nothing has been added yet, or if it's no heavier than what was added, give or take the wobble. | Press its `product` first. |
| After too much is removed, any new food up to the missing weight reads as the old food put back. | Answer the prompt before adding anything or lifting the tub. |
| A lean can push a real slice out of the last five rises, and so change the advice. | Go by the net weight until three more slices have been added. |
| Keying a product again with another `is_sliced` voids its label, as a new price does. | Press `print` again. |
| A dip to empty, as when a steady lean rebounds, can read as a swap for the next tub. | Press `same_package`. |
| A real swap goes unseen if no reading dips to empty, or the next load weighs the same, or the sensor is silent. Over a leftover, it needs a pause. | Let the scale settle between customers. |
| A slice that's removed as the package is lifted goes unseen. A package that comes back without its key is a new one, and the prompt may not ask about it. | Put it back, and press `same_package` or `recall`. |
| A tub that's lifted before any product key isn't kept, so `same_package` means the last customer's. | Press the `product` before lifting it, or sell it as a tub that's already full. |
| A wrong number isn't caught if that package weighs the same. After a wrong recall, `cancel` loses that other package's label. | Lift the tub off, put it back and recall the right number. |
| When a 51st package leaves, the earliest is forgotten, with any label that it's owed. A later package can then have its number. | Recall owed packages soon, and don't key a number from an earlier day. |
| A restart loses the owed list, and no earlier package can come back. | Label the owed packages first, or sell each again as a tub that's already full. |
| A leftover that's about as heavy as the tub reads as a removal, which voids the label. So can crumbs under a container of 5 or 6 g. | Clear the pan, bring the package back and press `print`. |
| On a leftover, a tub that goes on after the product key is charged for as food, even if it was only lifted and put back empty. So is a leftover that a package comes back onto. | Place the tub before the key, or use `container_weighs` and include the leftover. |
| Under the `container` key, a leftover that's as heavy as the food reads as a lid coming off, so the package hasn't left. | Press `print` before lifting the package. |
| Taking off a heavy container reads as handing the package over, if what remains is light enough. | Put it back, and press `same_package`. |

## What's proved

These rules are proved for any sequence of events. They speak of readings and keys, and not of what's really
on the pan, so the limits above still apply, and your program has to do its duties. `Counter.handle` in
deli.stet claims them under the same headings, and proofs/harm.stet has the ones that span several calls.

**Weighing.** A label's net plus its tare is within the wobble of every reading for a whole settling time,
with no gap up to the moment of the order. Repeating a recent reading never starts that time again, unless
the load is still moving and has spread by more than the wobble. A load takes longer, and at most twice as
long, only near one of the package's *own weights*. Those are its old weight, its approved weight and its
weight without the chosen product. A load that rests near one counts as one of them, in the cases that
NOTES.md gives. A bumped package that settles within the wobble of its old weight loses no approved food, so
the label for that food stands until it's replaced.

**Containers.** The first load on an empty scale is container. Every later change of settled weight goes to
the containers or to one product, as the keys say, unless it's a loss or would hide one. A label has exactly
the tare and the products that were counted in that way. A lid that follows the container key adds nothing
to the next label, and a leftover that was counted as container stays in the tare, to within the wobble.
Both hold until another key says where the weight goes, or brings a package back.

**Losses.** No label is ordered or stays valid while a settled load has a loss, and the prompt gives its
size. Going above the old weight never hides one. A product key for a loss that's within the wobble of all
of that product takes out exactly what there was of it.

**Prices.** A label's item weights add up exactly to its net. Each is priced to the nearest cent, at the
price that was last keyed for that product in that package, and the prices add up to the total.

**Numbers.** Every number is from 1 to 999. A package keeps its number while it's on the scale or kept, and no
other such package has it. Each new package takes the next one that's free.

**Valid labels.** A till that follows the orders never has two valid labels for one serial. No id is printed
twice or voided twice. The label of the package on the scale never stays valid while it charges for more of a
product than was counted. A label is voided only because it may overcharge, by a new price or `is_sliced`, by
a void key or `cancel`, by a replacement that lists something else, or because the printer ran out on it.

**Handing over.** When a package with food leaves an empty pan or a leftover, nothing is voided, and the next
package starts with no food. A package is never taken for a leftover while the load is enough for its food and
the lightest containers that it has had.

**Kept packages.** A package is kept until it comes back, is canceled or is the earliest of 51. Meanwhile it
and its label don't change, except by `void_package`, by `cancel` or because the printer ran out on that
label. Those two keys and `recall` are refused for just the reasons in NOTES.md. Every reply lists exactly
the packages that are owed a label.

**The printer.** It gets one label at a time, and none while it's out of paper. A label that it didn't finish
is voided. Only approved food is printed, and an approval outlasts running out. A settled package that holds
just what was approved has its label as soon as the printer is ready, or at the next event after `void_package`.

**Replies.** The assistant is told to take a package only when a valid label for what it holds is out of the
printer. An empty scale with no product chosen asks for a package back just when the last to leave has no
label or is waiting for a replacement, or when any is owed one and there's paper. The count of slices that's
worked out from a slice's weight comes nearest to the target.

No sum overflows and no index is out of range. The counts of packages and revisions are checked as the program
runs instead, and abort it at 2^56.

## What's only tested

These have tests, but no proof:

- A load settles while it wobbles, and gets the right weight if it's near none of the package's own, or near several.
- A new package's first load is weighed as it reads, whatever the last package weighed.
- A quick swap starts a new package, and so does lifting off a tub that has no food.
- Targets are followed, a slice's weight is learned, and the other prompts and refusals are right.
- The C interface does what it says. test/hosts.sh runs the sale above and the longer scripts, and sends two
  million careless events from C under the sanitizers.

## Work on it

Run `stet prove --thorough`, and then `stet test --thorough --scripts`.

| Where | What's there |
|-|-|
| deli.stet | It has the counter's state and the functions that C calls. |
| src/ | This is the working code. The counter's readings, keys, labels and prompts are in src/counter/. |
| claims/, proofs/ | These state the proved rules, apart from the code that they check. |
| tests/ | The examples are scripts that bench.tests plays. shift, shelf, careless and wobble draw random events. |
