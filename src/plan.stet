// A district as plain data, which a caller can build, read and store.
import bytes { Bytes }
import json { Json }
import ./geometry { Point }
import ./mesh { Ditch }

// Each parcel is an outline. Positions in both lists count from 0.
pub data Plan { parcels: List<List<Point>>, runs: List<Run> }

// A ditch is dug along the whole of each leg of the path.
pub data Run { ditch: Ditch, path: List<Point> }

pub Plan is Json, Bytes { is_saved = true }
