// Binary patches, and a way to fold a long chain of them into one. README.md has examples.

pub module

import ./src/delta

pub type Piece = delta.Piece
pub type Delta = delta.Delta
pub type BadPiece = delta.BadPiece
