// An explanation as Newick with NHX tags.

import random
import reconcile { Reconciliation, Tree }
import ./cases { explain }

const hosts = "(((a,b)AB,c)ABC,d)R;"

fn nhx(copies: Str) -> Text { explain(copies, hosts).to_nhx() }

test "each node has its host, and each ancestor has its event" {
  expect nhx("((a1,b1),c1);")
    == "((a1[&&NHX:S=a],b1[&&NHX:S=b])[&&NHX:S=AB:D=N],c1[&&NHX:S=c])[&&NHX:S=ABC:D=N];"
  expect nhx("a1;") == "a1[&&NHX:S=a];"
}

test "the comment comes after the label and the length" {
  expect nhx("((a1:1,a2:2)95:0.5,b1:3)fam;")
    == "((a1:1[&&NHX:S=a],a2:2[&&NHX:S=a])95:0.5[&&NHX:S=a:D=Y],b1:3[&&NHX:S=b])fam[&&NHX:S=AB:D=N];"
}

test "a rearranged tree has the tags of its own explanation" {
  found = explain("((a1,c1)40/55,b1);", hosts)
  expect found.to_nhx()
    == "((a1[&&NHX:S=a],c1[&&NHX:S=c])40/55[&&NHX:S=ABC:D=N],b1[&&NHX:S=b])[&&NHX:S=ABC:D=Y];"

  // A rearrangement may put the children in any order.
  better = found.rearranged(70.0) else panic("a swap is cheaper")
  expect better.copies.to_newick() == "(c1,(a1,b1)0);"
  expect better.to_nhx()
    == "(c1[&&NHX:S=c],(a1[&&NHX:S=a],b1[&&NHX:S=b])0[&&NHX:S=AB:D=N])[&&NHX:S=ABC:D=N];"
}

test "a support that needs a comment comes last in the same one" {
  expect nhx("((a1[&&NHX:B=90],b1)X:2[&&NHX:B=55],(a2,d1)40/55[&&NHX:B=80]);")
    == "((a1[&&NHX:S=a:B=90],b1[&&NHX:S=b])X:2[&&NHX:S=AB:D=N:B=55],(a2[&&NHX:S=a],d1[&&NHX:S=d])40/55[&&NHX:S=R:D=N:B=80])[&&NHX:S=R:D=Y];"
}

test "a host with no name is left out, and a name that two hosts share is given" {
  expect explain("((a1,b1),c1);", "((a,b)100,c);").to_nhx()
    == "((a1[&&NHX:S=a],b1[&&NHX:S=b])[&&NHX:D=N],c1[&&NHX:S=c])[&&NHX:D=N];"
  expect explain("((a1,b1),c1);", "((a,b)X,c)X;").to_nhx()
    == "((a1[&&NHX:S=a],b1[&&NHX:S=b])[&&NHX:S=X:D=N],c1[&&NHX:S=c])[&&NHX:S=X:D=N];"
}

test "old tags in the input have no effect" {
  found = explain("(a1[&&NHX:S=d],b1)[&&NHX:S=R:D=Y];", hosts)
  expect found.to_nhx() == "(a1[&&NHX:S=a],b1[&&NHX:S=b])[&&NHX:S=AB:D=N];"
  expect found.copies.to_newick() == "(a1,b1);"
}

test "a host's name has no comma or parenthesis for a viewer to split the text at" {
  expect explain("(a1,b1);", "(a,b)'Muridae (rats, mice)';").to_nhx()
    == "(a1[&&NHX:S=a],b1[&&NHX:S=b])[&&NHX:S=Muridae %28rats%2C mice%29:D=N];"
}

// What `S` gives for an ancestor host with this name.
fn host_tag(name: Str) -> Text {
  found = explain("(a1,b1);", "(a,b)'{name.replace("'", "''")}';")
  expect Tree.from_newick(found.to_nhx()) == found.copies
  found.to_nhx().trim_prefix("(a1[&&NHX:S=a],b1[&&NHX:S=b])[&&NHX:S=").trim_suffix(":D=N];")
}

test host_tag {
  "Homo sapiens"         => "Homo sapiens"
  "9606"                 => "9606"
  "50% é"                => "50% é"
  "%4 %g1 %1g %"         => "%4 %g1 %1g %"

  "it's (é,b); c=50%"    => "it%27s %28é%2Cb%29%3B c%3D50%"
  `x="y";z's`            => "x%3D%22y%22%3Bz%27s"
  "x\ny"                 => "x%0Ay"
  "\u{0}\t\u{1f}\u{7f}"  => "%00%09%1F%7F"
  "\u{85}\u{2028}"       => "\u{85}\u{2028}"
  "a%20b%3a"             => "a%2520b%253a"
  "5%2c"                 => "5%252c"
  "%41"                  => "%2541"

  "O157:H7"              => "O157%3AH7"
  "[Clostridium] leptum" => "%5BClostridium%5D leptum"
  "x:D=Y"                => "x%3AD%3DY"
  "x:B=100"              => "x%3AB%3D100"
  "x]name["              => "x%5Dname%5B"
  "O157%3AH7"            => "O157%253AH7"
  "%5B%5D%25%:"          => "%255B%255D%2525%%3A"
}

test "no host's name can add a tag, end its comment or pass for another name" {
  var names = List<Text>(), longest: List<Text> = [""]
  for _ in 0..4 {
    longest = longest.flat_map(name => "%235ABD:[]".char_list().map(last => "{name}{last}"))
    names.extend(longest)
  }

  tags = names.map(name => host_tag(name))
  expect not tags.any(tag => tag.has(':') or tag.has('[') or tag.has(']'))
  expect Set.of(tags).size == tags.size
}

test "just the characters that a viewer could act on are escaped" {
  for code in 0..300 {
    char = Char.of(u32(code)) else panic("these are all characters")
    is_escaped = code < 32 or code == 127 or `():,;=[]'"`.contains("{char}")
    expected = if is_escaped { "%" + code.hex(2).upper_ascii() } else { "{char}" }
    expect host_tag("x{char}y") == "x{expected}y"
  }
}

test "a percent sign is escaped just when it would pass for an escape" {
  for first in 0..128 {
    for pair in ["{Char(u8(first))}0", "0{Char(u8(first))}"] {
      is_escape = pair.bytes.all(byte => "0123456789abcdefABCDEF".bytes.has(byte))
      expect host_tag("%{pair}") == (if is_escape { "%25" } else { "%" }) + host_tag(pair)
    }
  }
}

// A node's label and length as they're written, and the tag that its support needs, if any.
const endings: List<(Text, Text)> = [
  ("", ""),
  (":0.5", ""),
  ("10", ""),
  ("95:2", ""),
  ("40/55", ""),
  ("40/55:1", ":B=60"),
  ("'x [y]:z'", ""),
  ("'7':3", ":B=20"),
]

// A random tree of these leaves, with stale tags. It adds each node's ending to `used`.
fn random_text(edit rng: random.Rng, leaves: [Text], edit used: List<(Text, Text)>) -> Text {
  var start = ""
  var (ending, support) = copy endings[rng.below(endings.size)]
  if leaves is [name] {
    ending = name + ["", ":1"][rng.below(2)]
  } else {
    middle = 1 + rng.below(leaves.size - 1)
    left = random_text(edit rng, leaves[..middle], edit used)
    start = "({left},{random_text(edit rng, leaves[middle..], edit used)})"
  }

  used.push((ending, support))
  "{start}{ending}[&&NHX:S=old:D=Y{support}]"
}

// The text that a subtree should have, with the hosts and events that the list of events gives.
fn model(found: Reconciliation, used: [(Text, Text)], node: Int) -> Text {
  (ending, support) = used[node]
  (left, right) = found.copies.children(node) else return "{ending}[&&NHX:S={ending[..1]}{support}]"

  events = found.events()
  event = events.first_where(it => it.node == node and it.kind is :duplication | :shared_split)
    else panic("each ancestor has an event")
  name = found.hosts.label(event.host).name
  host = if name == "" { "" } else { ":S={name}" }
  mark = if event.kind is :duplication { "Y" } else { "N" }
  "({model(found, used, left)},{model(found, used, right)}){ending}[&&NHX{host}:D={mark}{support}]"
}

test "the text agrees with the list of events, and reads back as the same tree" (seed: u64) {
  var rng = random.new(seed), used = List<(Text, Text)>()
  leaves = List.filled_by(1 + rng.below(20), at => "{Char(u8('a' + rng.below(6)))}{at}")
  found = explain(random_text(edit rng, leaves, edit used), "(((a,b)X,c)90,(d,(e,f)d)X)R;")
  expect found.to_nhx() == model(found, used, found.copies.root()) + ";"

  for other in [found, found.rearranged(70.0) else copy found] {
    text = other.to_nhx()
    expect Tree.from_newick(text) == other.copies
    expect text.count("[&&NHX:") == other.copies.size()
    expect text.count(":D=Y") == other.tally.duplications
  }
}
