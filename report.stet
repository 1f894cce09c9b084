// Puts an explanation into words.

part of reconciliation

// A line with the totals, and then one for each event.
pub fn Reconciliation.report(self) -> Text {
  Tally { duplications, losses } = @tally
  var text = "{duplications.with_noun("duplication", "duplications")}, {losses.with_noun("loss", "losses")}\n"
  for event in @events() {
    (node, host) = (@copies.describe(event.node), @hosts.describe(event.host))
    text.add(match event.kind {
      :origin => "{node} arose in {host}\n"
      :shared_split => "{node} split along with {host}\n"
      :duplication => "{node} was duplicated in {host}\n"
      :loss => "a copy was lost in {host}, on the way to {node}\n"
    })
  }

  text
}
