// Times the shapes in crowds.stet with their boundaries free.
import ./crowds

fn main() { crowds.time_every_shape(pins: false) }
