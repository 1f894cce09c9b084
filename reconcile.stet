// Explains a tree of copies within the tree of their hosts, through the cheapest set of shared
// splits, duplications and losses.

pub module

import ./shape

pub type Node = shape.Node
