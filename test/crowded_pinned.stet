// Times the shapes in crowds.stet with their boundaries pinned.
import ./crowds

fn main() { crowds.time_every_shape(pins: true) }
