// How the scripts time their work, and how they fail.
import halfedge { Mesh }

pub fn check(is_true: Bool, what: Str) {
  if not is_true { panic("wrong: {what}") }
}

pub fn elapsed<E>(work: fn() fails E) -> Duration fails E {
  start = Clock.monotonic()
  work()
  Clock.monotonic() - start
}

// Prints the time too.
pub fn timed<E>(label: Str, work: fn() fails E) -> Duration fails E {
  taken = elapsed(work)
  Console.print("{label}: {taken.ms()} ms")
  taken
}

// Times some work on a copy of a mesh, and prints that with how many faces it leaves.
pub fn timed_on_copy<V: Owned + Copy, F: Owned + Copy, E>(
  label: Str,
  original: Mesh<V, (), F>,
  work: fn(edit Mesh<V, (), F>) fails E,
) -> Duration fails E {
  var mesh = copy original
  taken = elapsed(() => work(edit mesh))
  Console.print("{label}: {mesh.face_count()} left in {taken.ms()} ms")
  taken
}
