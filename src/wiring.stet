// All that passes between the robot's body and its controller.
import ./grid { Cell, Heading }

// A sensor has found a wall, or a gap, on one side of a cell.
pub data Sighting { cell: Cell, side: Heading, is_wall: Bool }

// How far each wheel is to roll in this tick. Equal speeds drive straight, and opposite ones turn.
pub data Wheels { left: Int = 0, right: Int = 0 }
