// The piece that's on the pillow.
import ./piece { Piece }
import ./sampler
import ./strands

pub var piece = Piece(sampler.patterns[0])
pub live woven = strands.of(@piece.lace)
