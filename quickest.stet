// Finds the quickest way to empty a network whose edges have travel times and per-tick capacities.

pub module

import ./core/network as networks

pub type Network = networks.Network
pub type Node = networks.Node
pub type Edge = networks.Edge
pub type InvalidInput = networks.InvalidInput
