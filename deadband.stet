// Sends a force only when its change should be noticeable, and fills in the gaps at the other end
// without adding energy to the player's handle.

pub module

import ./core/vector

pub type Vector = vector.Vector
pub type Component = vector.Component
