import random
import reconcile { InvalidHost, Reconciliation, Tree }
import ./cases { explain, leaf_names, random_case }

fn host_names(copies: Str) -> Text {
  found = explain(copies, "((a,b)ab,(c,d)cd)all")
  found.host_of.map(host => found.hosts.label(host).name).join(" ")
}

test host_names {
  "c1"                => "c"
  "(a1,a2)"           => "a a a"
  "((a1,b1),(c1,d1))" => "a b ab c d cd all"
  "((a1,c1),b1)"      => "a c all b all"
  "((b1,a1),a2)"      => "b a ab a ab"
}

test "each leaf copy needs a host that's a leaf, and other entries are ignored" {
  copies = Tree.from_newick("(x,y)")
  hosts = Tree.from_newick("((a,b)ab,c)")
  var names = Map<Text, Text>.of_pairs([("x", "a"), ("other", "nowhere")])
  expect Reconciliation.new(copies, hosts, names) fails :missing("y")

  host = each("z", "ab", "")
  names["y"] = host
  expect Reconciliation.new(copies, hosts, names) fails :unknown("y", host)

  names["y"] = "b"
  expect hosts.label(Reconciliation.new(copies, hosts, names).origin()).name == "ab"
}

test "a copy is in the smallest host that has all its descendants' hosts" (seed: u64) {
  var rng = random.new(seed)
  found = random_case(edit rng, 30, 12)
  groups = List.filled_by(found.hosts.size(), host => leaf_names(found.hosts, host))
  for node, host in found.host_of {
    needed = leaf_names(found.copies, node)
    possible = groups.filter(group => needed.all(name => group.has(name[..1])))
    expect possible.min_by(group => group.size) == groups[host]
  }
}

test "a refusal names the leaf" {
  expect "{InvalidHost.missing("y")}" == "no host is given for y"
  expect "{InvalidHost.unknown("y", "z")}"
    == "the host of y is z, which isn't a leaf of the hosts' tree"
}

test "a copy and its host can have a first letter of several bytes" {
  expect explain("(é1,😀1)", "(😀,é)").host_of == [1, 0, 2]
}
