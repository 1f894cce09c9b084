// Makes one tree from any list, by skipping the forks that come too early and adding those that
// are missing.
fn shape_from(choices: [Bool]) -> Shape {
  var is_fork: List<Bool> = [false], subtrees = 1
  for wants_fork in choices {
    joins = wants_fork and subtrees > 1
    is_fork.push(joins)
    subtrees += if joins { -1 } else { 1 }
  }

  is_fork.grow_by(subtrees - 1, true)
  Shape.of(is_fork) else panic("these nodes make one tree")
}

fn path_to_root(shape: Shape, node: Node) -> List<Node> {
  if node == shape.root() { [node] } else { [node] + path_to_root(shape, shape.parent(node)) }
}

test "nodes are numbered in postorder" {
  // ((0, 1) 2, 3) 4
  shape = Shape.of([false, false, true, false, true]) else panic("that's one tree")
  expect shape.size() == 5 and shape.root() == 4
  expect (shape.left(4), shape.right(4), shape.left(2), shape.right(2)) == (2, 3, 0, 1)
  expect List.filled_by(4, node => shape.parent(node)) == [2, 2, 4, 4]
  expect List.filled_by(5, node => shape.depth(node)) == [2, 2, 1, 1, 0]
}

test "a list that isn't exactly one tree is refused" {
  expect Shape.of([]) is none
  expect Shape.of([true]) is none
  expect Shape.of([false, true]) is none
  expect Shape.of([false, false]) is none
  expect Shape.of([false]) is not none
}

test "the common ancestor is where two paths to the root meet" (choices: List<Bool>) {
  shape = shape_from(choices)
  paths = List.filled_by(shape.size(), node => path_to_root(shape, node))
  for a, from_a in paths {
    expect shape.depth(a) == from_a.size - 1
    for b, from_b in paths {
      expect shape.contains(a, b) == from_b.has(a)
      expect from_a.first_where(node => from_b.has(node)) == shape.common_ancestor(a, b)
    }
  }
}
