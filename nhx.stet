// Writes an explanation as Newick with NHX tags, from which a tree viewer marks hosts and
// duplications.

part of reconciliation

// The text of `copies.to_newick()`, with one comment on each node, such as `[&&NHX:S=apes:D=Y]`.
// `S` is the host's name, if it has one. `D` is `Y` on a duplication and `N` on a shared split.
// Any `B` comes last. Losses aren't drawn, so there's no limit on them.
pub fn Reconciliation.to_nhx(self) -> Text { @copies.to_tagged_newick(node => @tags(node)) }

fn Reconciliation.tags(self, node: Node) -> Text {
  require node < @copies.size()

  host = @hosts.label(@host_of[node]).name
  var tags = if host.is_empty() { "" } else { ":S={host}" }
  if not @copies.is_leaf(node) {
    tags.add(if @is_duplication[node] { ":D=Y" } else { ":D=N" })
  }

  tags
}
