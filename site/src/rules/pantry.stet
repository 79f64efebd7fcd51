// The pantry: six cupboards, six snacks, and the ways that those can be moved, locked and taken.

// The cupboards are listed clockwise, so the bottom shelf runs from right to left:
//
//     red   yellow  green
//     pink  purple  blue
pub table Cupboard | label: Str | row: Int | column: Int {
  red              | "Red"      | 0        | 0
  yellow           | "Yellow"   | 0        | 1
  green            | "Green"    | 0        | 2
  blue             | "Blue"     | 1        | 2
  purple           | "Purple"   | 1        | 1
  pink             | "Pink"     | 1        | 0
}

// Each snack starts the night in the cupboard of its own color, which makes a move easy to spot.
pub table Snack | emoji: Str {
  strawberry    | "🍓"
  cheese        | "🧀"
  pear          | "🍐"
  cupcake       | "🧁"
  lollipop      | "🍭"
  doughnut      | "🍩"
}

pub table clockwise_from(cupboard: Cupboard) -> Cupboard {
  :red    => :yellow
  :yellow => :green
  :green  => :blue
  :blue   => :purple
  :purple => :pink
  :pink   => :red
}

// The cupboard that's straight above or below this one.
pub table across_from(cupboard: Cupboard) -> Cupboard {
  :red    => :pink
  :yellow => :purple
  :green  => :blue
  :blue   => :green
  :purple => :yellow
  :pink   => :red
}

// The three cupboards on this one's shelf, from left to right.
pub fn shelf_of(cupboard: Cupboard) -> List<Cupboard> {
  if cupboard.row == 0 { [:red, :yellow, :green] } else { [:pink, :purple, :blue] }
}

pub type Pantry {
  contents: [Snack?; 6],
  locks: [Bool; 6],
  // What has been carried out of the pantry.
  pub readonly stolen: List<Snack>,
}
  // Each snack is in exactly one place.
  claim every snack: Snack {
    @contents.count_of(some(snack)) + @stolen.count_of(snack) == 1
  }

pub fn Pantry.at_dusk() -> Pantry {
  Pantry {
    contents: [:strawberry, :cheese, :pear, :cupcake, :lollipop, :doughnut],
    locks: [false; 6],
    stolen: [],
  }
}

pub fn Pantry.snack_in(self, cupboard: Cupboard) -> Snack? { @contents[Int(cupboard)] }

pub fn Pantry.is_locked(self, cupboard: Cupboard) -> Bool { @locks[Int(cupboard)] }

// Returns none for a snack that has been stolen.
pub fn Pantry.cupboard_of(self, snack: Snack) -> Cupboard? {
  claim every cupboard: Cupboard { (result == cupboard) == (@snack_in(cupboard) == snack) }
  claim (result is none) == @stolen.has(snack)

  Cupboard.all.first_where(cupboard => @snack_in(cupboard) == snack)
}

pub fn Pantry.lock(edit self, cupboard: Cupboard) { @locks[Int(cupboard)] = true }

// Nothing moves if either cupboard is locked.
pub fn Pantry.swap(edit self, a: Cupboard, b: Cupboard) {
  claim every cupboard: Cupboard { @snack_in(cupboard) == after_swap(old self, a, b, cupboard) }

  if @is_locked(a) or @is_locked(b) { return }
  @contents.swap(Int(a), Int(b))
}

// What's in `cupboard` once someone has tried to swap the snacks in `a` and `b`.
pub spec fn after_swap(before: Pantry, a: Cupboard, b: Cupboard, cupboard: Cupboard) -> Snack? {
  if before.is_locked(a) or before.is_locked(b) { return before.snack_in(cupboard) }
  before.snack_in(if cupboard == a { b } else if cupboard == b { a } else { cupboard })
}

// Nothing is taken if the cupboard is locked or empty.
pub fn Pantry.steal_from(edit self, cupboard: Cupboard) {
  if @is_locked(cupboard) { return }
  if @contents[Int(cupboard)].take() is some(snack) { @stolen.push(snack) }
}
