// Two rates of 100,000 groups. This isn't a .tests file, since a script in test/ imports it too.
import rates { Rate }

pub fn before() -> Rate<Int> {
  Rate<Int>.of(List.filled_by(100_000, group => (group, group % 7, 10 + group % 97)))
}

pub fn after() -> Rate<Int> {
  Rate<Int>.of(List.filled_by(100_000, group => (group, group % 11, 10 + group % 89)))
}
