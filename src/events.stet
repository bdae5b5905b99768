// What the counter program sends, and what it gets back.

import ./contents { Product }
import ./kept { Owed }
import ./label { LabelId }
import ./number { Number }
import ./register { Orders }
import ./scale { Grams }

pub type Event =
  // The sensor's reading, in grams from its zero.
  | reading(i32)
  | key(Key)
  // This label came out whole. No other is ordered until this event or `paper_out`.
  | printed(LabelId)
  // The printer has run out, jammed or stopped answering. Drop any label that it still holds.
  | paper_out
  // The printer works again.
  | paper_loaded
  // Nothing has happened. Send this if the readings stop, so that the prompt can say so.
  | tick

pub type Key =
  // What's added or removed from now on is this product.
  | product(Product)
  // The customer wants this many grams of the chosen product. 0 takes that back.
  | target(Int)
  // What's added or removed from now on is a container, such as a lid or a second tub. Once one
  // has been added to food, a fall that's clearly more than what was added is too much removed.
  | container
  // The containers on the scale weigh this many grams in all. Use it for a tub that was filled
  // before it was weighed, or with 0 for food that has no container.
  | container_weighs(Int)
  // Print a label as soon as the weight has settled, unless the valid one is already right.
  | print
  // Void the package's label, as when it's torn, or stop waiting to print one.
  | void_label
  // The load on the scale is the package that was lifted off last. The product, container and
  // target keys since a load last left count for it, with their prices, so press those first.
  | same_package
  // Void any label, and start this package again. On an empty scale, clear the product and
  // container keys, or if neither is in force, stop asking for the last package. It's refused until
  // the scale has settled, with a load or empty.
  | cancel
  // The load on the scale is this kept package, which comes back just as by `same_package`.
  | recall(Recall)
  // Void the label of the kept package with this number, and stop waiting to print one.
  | void_package(Int)

pub data Recall {
  // The number on the tub.
  number: Int,
  // The assistant has checked the number, so the package needn't be at its old weight.
  is_confirmed: Bool = false,
}

// Why a key was ignored.
pub type Refusal =
  // The key needs a settled load on the scale.
  | not_settled
  // No product has been chosen.
  | no_product
  // The containers or the target can't weigh that, or the key can't explain what was removed.
  | impossible_weight
  // The package has no valid label, and isn't waiting for one.
  | no_label
  // No such package is kept, or the load is too light to be it.
  | no_package
  // The scale holds food for another sale, or a package that has been brought back. Lift that off
  // or cancel it first.
  | sale_under_way
  // The package left at this weight, and the load has another. Check the number, and confirm it.
  | not_old_weight(Grams)

// What to tell the assistant.
pub type Prompt =
  // The sensor has stopped sending readings.
  | check_sensor
  // The weight is moving.
  | wait
  | overloaded
  | below_zero
  | place_container
  // The last package to leave has no valid label or is waiting for a replacement, or there's paper
  // and one is owed a label. Put it back, or go on to the next.
  | put_package_back
  | choose_product
  // If this is the package that was lifted off, press its key. Otherwise choose a product.
  | same_package_or_product
  // The container key is in force, until a product is chosen or the print key is answered.
  | adding_containers
  // This many grams have gone, which the keys in force can't account for. Put them back, or
  // choose what they came from. If the load is now above the reply's tare plus net, something else
  // has been added, so only choose.
  | too_much_removed(Grams)
  | add_product
  // The product is this far short of its target, and is loose or has no known slice yet.
  | add_grams(Grams)
  // This many more slices, which is at least 2, would come nearest to the target.
  | add_slices(Int)
  | one_more_slice
  // The package has no valid label for what it now holds.
  | press_print
  // The package's label will be printed as soon as there's paper.
  | load_paper
  // The package's label is in the printer, or is next.
  | printing
  // The package's label is valid and right, and has been printed.
  | take_package
  // The load weighs what a package did that's owed a label. This is its number, or none if several
  // match. Recall it, or choose a product.
  | recall_or_product(Number?)

pub data Reply {
  orders: Orders,
  prompt: Prompt,
  refusal: Refusal?,
  is_out_of_paper: Bool,
  // The number of the package that's on the scale, or is about to be. Write it on the tub.
  number: Number,
  // The package's weights, as of the last settled weight that was accounted for.
  tare: Grams,
  net: Grams,
  // The kept packages that a label is waiting for, in the order that they left.
  owed: List<Owed>,
}
