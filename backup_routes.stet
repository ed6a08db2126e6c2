// Finds several routes between two nodes that share no edge or no intermediate node, at the least
// combined cost, or names the bottleneck that prevents it.

pub module

import ./src/graphs

pub type Direction = graphs.Direction
pub type Edge = graphs.Edge
pub type Graph = graphs.Graph
pub type GraphError = graphs.GraphError
