// A guest, and where they stand.
import ./angles { Bearing }

// In centimeters. Nobody stands on the magician's toes, so everybody has a bearing from him.
pub const min_distance = 50
pub const max_distance = 400

pub type Distance = Int where min_distance <= it <= max_distance

// The plan draws a guest from the same bearing that the rules judge, so the two can't disagree.
pub data Spot { bearing: Bearing, distance: Distance }

pub data Guest { key id: Int, name: Text, spot: Spot }
