// Positions a rectangle or a disk of fixed size to cover the greatest total weight of points.

pub module

import ./position
import ./window

pub type Point = window.Point
pub type Length = window.Length
pub type Position = position.Position
pub type Rectangle = window.Rectangle
pub type Disk = window.Disk
pub type Placement<Window> = window.Placement<Window>
