import random
import reconcile { Event, Reconciliation }
import ./cases { explain, leaf_names, random_case }

fn story(found: Reconciliation) -> List<Text> {
  found.events().map(event => {
    "{event.kind.name} {found.copies.label(event.node).name} {found.hosts.label(event.host).name}"
  })
}

test "a tree that disagrees with its hosts needs a duplication and three losses" {
  expect story(explain("((a1,c1)x,b1)y", "((a,b)ab,c)abc")) == [
    "origin y abc",
    "duplication y abc",
    "loss b1 c",
    "loss b1 a",
    "shared_split x abc",
    "loss a1 b",
  ]
}

test "a whole group of hosts loses a copy once" {
  expect story(explain("(a1,d1)x", "((a,(b,c)bc)abc,d)all"))
    == ["origin x all", "shared_split x all", "loss a1 bc"]
}

test "hosts outside the origin lose nothing" {
  expect story(explain("a1", "((a,b),c)")) == ["origin a1 a"]
}

test "the events move each copy down to its own host" (seed: u64) {
  var rng = random.new(seed)
  found = random_case(edit rng, 30, 12)
  (copies, hosts) = (found.copies, found.hosts)

  // Where each living lineage is now, by the node that it leads to.
  var living = Map<Int, Int>()
  for Event { kind, node, host } in found.events() {
    match kind {
      :origin => {
        expect living.is_empty() and node == copies.root()
        living[node] = host
      }
      :loss => {
        (one, other) = hosts.children(living[node]) else panic("only a host that splits can lose")
        expect host == one or host == other
        living[node] = if host == one { other } else { one }
      }
      :duplication | :shared_split => {
        expect living.swap_remove(node) == host and found.host_of[node] == host
        expect found.is_duplication[node] == (kind is :duplication)
        (left, right) = copies.children(node) else panic("only an ancestor divides")
        (one, other) = if kind is :duplication {
          (host, host)
        } else {
          hosts.children(host) else panic("only an ancestor splits")
        }

        (living[left], living[right]) = if hosts.contains(one, found.host_of[left]) {
          (one, other)
        } else {
          (other, one)
        }
      }
    }
  }

  expect living.size == (copies.size() + 1) / 2
  for leaf, host in living {
    expect copies.label(leaf).name[..1] == hosts.label(host).name
  }
}

test "each branch's losses are those in the list of events" (seed: u64) {
  var rng = random.new(seed)
  found = random_case(edit rng, 30, 12)
  losses = found.events().filter(event => event.kind is :loss)
  expect losses.size == found.tally.losses
  for node in 0..found.copies.size() {
    expect found.losses_above(node)
      == losses.filter(loss => loss.node == node).map(loss => loss.host)
  }
}

test "a replay gives the ancestors' counts too" {
  // The hosts are a, b, ab, c, abc, d and the root.
  expect explain("((a1,c1),b1)", "(((a,b),c),d)").copy_counts() == [1, 1, 2, 1, 2, 0, 0]
}

test "a replay leaves each host with the copies that were observed" (seed: u64) {
  var rng = random.new(seed)
  found = random_case(edit rng, 30, 12)
  observed = leaf_names(found.copies, found.copies.root())
  for host, count in found.copy_counts() {
    expect count >= 0
    if not found.hosts.is_leaf(host) { continue }
    expect count == observed.count(name => name.starts_with(found.hosts.label(host).name))
  }
}

test "the counts are those of replaying each event" (seed: u64) {
  var rng = random.new(seed)
  found = random_case(edit rng, 30, 12)
  events = found.events()
  for host, count in found.copy_counts() {
    inherited = events.filter(event => found.hosts.contains(event.host, host))
    expect count == inherited.sum(event => event.kind.change)
  }
}

test "an ancestor's count is the number of copies that split with it" (seed: u64) {
  var rng = random.new(seed)
  found = random_case(edit rng, 30, 12)
  events = found.events()
  for host, count in found.copy_counts() {
    (one, other) = found.hosts.children(host) else continue

    // Each copy that it had went to both of its children, or was lost in one of them.
    shared = events.count(event => event.kind is :shared_split and event.host == host)
    halved = events.count(event => event.kind is :loss and [one, other].has(event.host))
    expect count == shared + halved
  }
}
