// The circle of a roundabout. Cars on it never stop, so those outside have to wait for a gap.
import ./car { Passage }
import ./closure { Closure, counts_down }
import ./movement { Heading, Movement, Turn }

// The circle is this many cars around. Its places are numbered the way that the traffic goes.
pub const place_count = 12

// A driver wants this many places to be empty upstream, as well as their own and the next.
const gap = 4

// Of a passage's steps, this many are on the way in to the circle, and as many on the way out.
pub const ramp_steps = 2

pub type Place = Int where 0 <= it < place_count

table entrance(heading: Heading) -> Place {
  :north => 1
  :west  => 4
  :south => 7
  :east  => 10
}

pub table passage_for(turn: Turn) -> Passage {
  :left     => :round_left
  :straight => :round_straight
  :right    => :round_right
}

// Each place has the number of ticks for which its car will still be on the circle, or 0 if it's
// empty. `last_turns` has the lane that each entrance last took a car from. There's no gap during
// a `closure`.
pub type Circle {
  pub readonly places: [u8; place_count] = [0; place_count],
  last_turns: [Turn; 4] = [:left; 4],
  pub readonly closure: Closure = Closure.open(),
}

pub fn Circle.new() -> Circle {
  claim result.closure.opens_in() == 0

  Circle {}
}

// It forgets its own cars, which will have left by the time that it opens.
pub fn Circle.close_for(edit self, ticks: u8) {
  @places = [0; place_count]
  @closure = Closure.lasting(ticks)
}

// Moves each car on by one place.
pub fn Circle.turn(edit self) {
  claim every place: Place {
    @places[(place + 1) % 12] == max(Int((old @places)[place]) - 1, 0)
  }

  claim counts_down(old @closure, @closure)

  @closure = @closure.after_tick()
  var behind = @places[place_count - 1]
  for edit place in @places {
    behind = replace(edit place, if behind > 0 { behind - 1 } else { 0 })
  }
}

// This is for claims, which can't make a call that edits.
pub fn Circle.turned(take self) -> Circle {
  @turn()
  self
}

pub fn Circle.has_gap(self, heading: Heading) -> Bool {
  @closure.is_over() and every offset in -gap..=1 {
    @places[(entrance(heading) + place_count + offset) % place_count] == 0
  }
}

// The order in which an entrance's lanes are offered the next gap.
pub fn Circle.lanes_in_order(self, heading: Heading) -> [Turn; 3] {
  match @last_turns[Int(heading)] {
    :left => [:straight, :right, :left]
    :straight => [:right, :left, :straight]
    :right => [:left, :straight, :right]
  }
}

pub fn Circle.enter(edit self, movement: Movement) {
  proved require @has_gap(movement.heading)

  @places[entrance(movement.heading)] = u8(passage_for(movement.turn).steps - 2 * ramp_steps + 1)
  @last_turns[Int(movement.heading)] = movement.turn
}
