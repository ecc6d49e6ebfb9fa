// A desk's position in the scenario's list of desks.
pub type Desk = Size
