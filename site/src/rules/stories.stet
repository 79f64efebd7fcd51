// What the players say about their night, out loud. A story may be a fib, and never affects the
// game.
import ./night { Night }
import ./pantry { Cupboard }
import ./roles { Role, Seat }

pub data Story { role: Role? = none, cupboard: Cupboard? = none }

// Whether someone else says that they had the same role, in which case one of them is fibbing.
pub fn is_disputed(stories: [Story], seat: Seat) -> Bool {
  role = stories[seat].role else return false
  stories.count(story => story.role == role) > 1
}

// A Raccoon who was turned away by a lock went to two cupboards, so either one is the truth.
pub fn is_fib(story: Story, night: Night, seat: Seat) -> Bool {
  visited = [night.round.destination(seat), night.stood_at(seat)]
  (story.role is some(role) and role != night.role_of(seat))
    or (story.cupboard is some(cupboard) and not visited.has(cupboard))
}
