// Puts an explanation into words, or into tags for a tree viewer.

part of reconciliation

// A line with the totals, and then one for each event. It has the same limit as `events`.
pub fn Reconciliation.report(self, max_losses: Int = default_max_losses) -> Text
    fails TooManyLosses {
  claim fails == (@tally.losses > max_losses)
  claim if fails TooManyLosses { losses, limit } { losses == @tally.losses and limit == max_losses }

  Tally { duplications, losses } = @tally
  var text = "{duplications.with_noun("duplication", "duplications")}, {losses.with_noun("loss", "losses")}\n"
  for event in @events(max_losses) {
    (node, host) = (@copies.describe(event.node), @hosts.describe(event.host))
    line = match event.kind {
      :origin => "{node} arose in {host}"
      :shared_split => "{node} split along with {host}"
      :duplication => "{node} was duplicated in {host}"
      :loss => "a copy was lost in {host}, on the way to {node}"
    }

    // A name with a line break in it could otherwise pass for another event.
    text.add("{printf.replace_control_chars(line)}\n")
  }

  text
}

// The text of `copies.to_newick()`, with one comment on each node, such as `[&&NHX:S=apes:D=Y]`.
// `S` is the host's name, if it has one. `D` is `Y` on a duplication and `N` on a shared split.
// Any `B` comes last. Punctuation that a viewer could act on is percent-encoded in a host's name,
// as in `S=O157%3AH7`. Losses aren't drawn, so there's no limit on them.
pub fn Reconciliation.to_nhx(self) -> Text {
  claim never panics

  @copies.to_tagged_newick(node => @tags(node))
}

fn Reconciliation.tags(self, node: Node) -> Tags {
  require node < @copies.size()
  claim result.host == @hosts.label(@host_of[node]).name
  claim (result.is_duplication is none) == @copies.is_leaf(node)
  claim (result.is_duplication == true) == @is_duplication[node]

  Tags {
    host: @hosts.label(@host_of[node]).name,
    is_duplication: if @copies.is_leaf(node) { none } else { @is_duplication[node] },
  }
}
