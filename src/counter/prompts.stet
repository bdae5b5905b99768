// Chooses what to tell the assistant.

part of deli

fn Counter.prompt(self, load: Load) -> Prompt {
  claim @lets_go_only_if_labelled(load, result)
  claim @asks_for_packages_back(load, result, not @kept.waiting.is_empty())

  match load {
    :silent => :check_sensor
    :moving => :wait
    :overloaded => :overloaded
    :below_zero => :below_zero
    :empty if @is_any_kept_package_wanted() and @sale.contents.chosen_item() is none =>
      :put_package_back
    :empty => :place_container
    :settled(gross) => @package_prompt(gross)
  }
}

fn Counter.package_prompt(self, gross: Grams) -> Prompt {
  contents = @sale.contents
  if gross < contents.gross { return :too_much_removed(contents.gross - gross) }
  if contents.loss is some(loss) { return :too_much_removed(contents.gross - loss.lowest) }
  if contents.is_adding_containers { return :adding_containers }

  item = contents.chosen_item() else return @new_load_prompt()
  if @target_prompt(item) is some(prompt) { return prompt }
  if @label_prompt(gross) is some(prompt) { return prompt }
  if item.grams == 0 { :add_product } else { :press_print }
}

fn Counter.new_load_prompt(self) -> Prompt {
  claim result is :recall_or_product(_) | :same_package_or_product | :choose_product

  match @kept.owed().filter(owed => @scale.could_weigh(owed.old_weight)) {
    [owed] if @kept.serial_of(owed.number) != @kept.last_left => :recall_or_product(owed.number)
    [_, _, ..] => :recall_or_product(none)
    else => if @may_be_lifted_package() { :same_package_or_product } else { :choose_product }
  }
}

// Returns none if no label has been asked for the package as it is now.
fn Counter.label_prompt(self, gross: Grams) -> Prompt? {
  if @is_label_right() {
    return if @printer is :printing(_) { :printing } else { :take_package }
  }

  if not @sale.is_ready_to_print(:settled(gross)) { return none }
  if @printer is :out_of_paper { :load_paper } else { :printing }
}

// Returns none if the product has no target, or is as near to it as slices can come.
fn Counter.target_prompt(self, item: Item) -> Prompt? {
  target = try @sale.targets.get(item.product.code)
  if item.grams >= target { return none }

  short = target - item.grams
  if not item.product.is_sliced { return :add_grams(short) }

  slice = @slices.slice_grams(item.product.code) else return :add_grams(short)
  match slices_to_add(short, slice) {
    0 => none
    1 => :one_more_slice
    count => :add_slices(count)
  }
}

fn Counter.is_any_kept_package_wanted(self) -> Bool {
  @last_to_leave_needs_label() or (not @kept.waiting.is_empty() and @printer is not :out_of_paper)
}

// Whether the last package to leave has no valid label, or is waiting for a replacement.
fn Counter.last_to_leave_needs_label(self) -> Bool {
  lifted = @kept.last() else return false
  label = @register.valid_label(lifted.serial) else return true
  lifted.approved != label.items()
}

// Two packages can weigh the same, so this is only grounds for asking.
fn Counter.may_be_lifted_package(self) -> Bool {
  @last_to_leave_needs_label()
    or (@kept.last() is some(lifted) and @scale.could_weigh(lifted.contents.gross))
}
