part of reconciliation

// The cost of one node's event, and of the losses on the branches just below it.
spec fn cost_at(found: Reconciliation, costs: Costs, node: Int) -> Int {
  copies = found.copies.shape.value
  if not 0 <= node < copies.size() or not copies.is_fork(node) { return 0 }

  (left, right) = (found.host_of[copies.left(node)], found.host_of[copies.right(node)])
  explanation.fork_cost(found.hosts.shape, costs, found.host_of[node], left, right)
}

proof fn costs_add_up(found: Reconciliation, costs: Costs, size: Int) {
  require 0 <= size <= found.copies.size()
  decreases size
  claim range_list(0, size).sum(node => cost_at(found, costs, node))
    == found.is_duplication[..size].count(it_is => it_is) * costs.duplication
      + range_list(0, size).sum(
        node => explanation.losses_at(
          found.copies.shape, found.hosts.shape, found.host_of, found.is_duplication, node,
        )
      ) * costs.loss

  if size > 0 { costs_add_up(found, costs, size - 1) }
}

proof fn draft_has_same_cost(found: Reconciliation, draft: Draft, costs: Costs) {
  require search.is_draft_of(found.copies.shape, found.host_of, draft.links)
  claim search.is_placed(draft.links, found.hosts.shape)
  claim found.cost(costs) == search.total_cost(draft.links, found.hosts.shape, costs)

  costs_add_up(found, costs, found.copies.size())
  prove every node in 0..found.copies.size() {
    cost_at(found, costs, node) == search.link_cost(draft.links, found.hosts.shape, costs, node)
  }
}
