// What the players say about their night, out loud. A story may be a fib, and never affects the
// game.
import ./pantry { Cupboard }
import ./roles { Role, Seat }

pub data Story { role: Role? = none, cupboard: Cupboard? = none }

// Whether someone else says that they had the same role, in which case one of them is fibbing.
pub fn is_disputed(stories: [Story], seat: Seat) -> Bool {
  role = stories[seat].role else return false
  stories.count(story => story.role == role) > 1
}

test "only a role that's been named twice is disputed" {
  stories = [Story { role: :owl }, Story {}, Story { role: :bear }, Story { role: :owl }, Story {}]
  expect [0, 1, 2, 3, 4].filter(seat => is_disputed(stories, seat)) == [0, 3]
}
