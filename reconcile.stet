// Explains a tree of copies within the tree of their hosts, through the cheapest set of shared
// splits, duplications and losses.

pub module

// No input keeps a caller waiting forever.
must terminate

// No tree, however it's made, can put an index or a number out of range.
must only panic explicitly

import ./events
import ./explanation
import ./reconciliation
import ./shape
import ./tree

// Trees. Start with `Tree.from_newick` or `Tree.new`.
pub type Node = shape.Node
pub type Shape = shape.Shape
pub type Tree = tree.Tree
pub type Label = tree.Label
pub type Row = tree.Row
pub type Flaw = tree.Flaw
pub type InvalidTree = tree.InvalidTree
pub type UnmatchedLeaf = tree.UnmatchedLeaf

// Unrooted trees. Start with `UnrootedTree.from_newick` or `Tree.unrooted`.
pub type UnrootedTree = tree.UnrootedTree
pub type InvalidOutgroup = tree.InvalidOutgroup

// Explanations. Start with `Reconciliation.new`.
pub type Reconciliation = reconciliation.Reconciliation
pub type InvalidHost = reconciliation.InvalidHost
pub type Weight = explanation.Weight
pub type Costs = explanation.Costs
pub type Tally = explanation.Tally
pub type Kind = events.Kind
pub type Event = events.Event
pub type TooManyLosses = reconciliation.TooManyLosses
pub type Threshold = reconciliation.Threshold
pub type Rooting = reconciliation.Rooting
