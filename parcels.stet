// A map of fields, the boundaries between them and the ditches along those, on exact integer
// coordinates.

pub module

import ./src/edge

pub type Rotation = edge.Rotation

pub type EdgeNumber = edge.EdgeNumber

pub type Edge = edge.Edge
