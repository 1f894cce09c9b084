// Puts an explanation into words.

part of reconciliation

// A line with the totals, and then one for each event. It has the same limit as `events`.
pub fn Reconciliation.report(self, max_losses: Int = default_max_losses) -> Text
    fails TooManyLosses {
  claim fails == (@tally.losses > max_losses)
  claim if fails TooManyLosses { losses, limit } { losses == @tally.losses and limit == max_losses }

  Tally { duplications, losses } = @tally
  var text = "{duplications.with_noun("duplication", "duplications")}, {losses.with_noun("loss", "losses")}\n"
  for event in @events(max_losses) {
    (node, host) = (@copies.describe(event.node), @hosts.describe(event.host))
    line = match event.kind {
      :origin => "{node} arose in {host}"
      :shared_split => "{node} split along with {host}"
      :duplication => "{node} was duplicated in {host}"
      :loss => "a copy was lost in {host}, on the way to {node}"
    }

    // A name with a line break in it could otherwise pass for another event.
    text.add("{printf.replace_control_chars(line)}\n")
  }

  text
}
