import ./harp { Harp }
import ./notes { Scale }

// What a player has made: a harp at rest, and the scale that they're working in.
pub data Piece { harp: Harp, scale: Scale }
