// An animated toy watch. Its hands, figures and chimes share a slow clock and a daily allowance of
// energy, and it sends its screen only the rows that have changed.

pub module

import ./core/bitmap
import ./core/sprite

// Pictures
pub type Extent = bitmap.Extent
pub type Bitmap = bitmap.Bitmap
pub type Ink = sprite.Ink
pub type Sprite = sprite.Sprite
pub type ArtProblem = sprite.ArtProblem
