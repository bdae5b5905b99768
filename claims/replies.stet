// The rules under "Replies" in README.md.

part of deli

// A reply gives the weights that were counted, and says whether the paper is out.
spec fn Counter.reports_its_state(self, reply: Reply) -> Bool {
  reply.tare == @sale.contents.tare
    and reply.net == @sale.contents.gross - reply.tare
    and reply.is_out_of_paper == (@printer is :out_of_paper)
}

// The assistant is told to hand a package over only once a label for just what it holds is out of
// the printer.
spec fn Counter.lets_go_only_if_labelled(self, load: Load, prompt: Prompt) -> Bool {
  if prompt is :take_package {
    load is :settled(_) and @is_label_right() and @printer is not :printing(_)
  }
}

// An idle scale asks for the last package to leave if that lacks its label, or for any that's owed
// one once there's paper.
spec fn Counter.asks_for_packages_back(
  self,
  load: Load,
  prompt: Prompt,
  is_any_owed: Bool,
) -> Bool {
  if load is :empty and @sale.contents.items.is_empty() {
    (prompt is :put_package_back)
      == (keeping.last_to_leave_needs_label(@kept, @register)
        or (is_any_owed and @printer is not :out_of_paper))
  }
}
