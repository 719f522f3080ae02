// What all the scripts share.
import orientations { Point, Shape }

pub data Wrong { what: Text }

pub fn check(what: Str, holds: Bool) {
  if not holds {
    Log.line("wrong: {what}")
    fail Wrong { what }
  }
}

// Returns what some work gives, and how long it took.
pub fn timed<T: Owned, E>(work: fn() -> T fails E) -> (T, Duration) fails E {
  start = Clock.monotonic()
  answer = work()
  (answer, Clock.monotonic() - start)
}

pub fn rectangle<Label: Key + Copy + Owned, Mark: Key + Copy + Owned>(
  width: Size,
  depth: Size,
  label: Label,
) -> Shape<Label, Mark> {
  Shape.filled(List.filled_by(width * depth, i => Point(i / depth, i % depth)), label)
}
