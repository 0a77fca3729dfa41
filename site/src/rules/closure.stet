// How long a junction stays closed. Lights and roundabouts, fresh or brought back, all count it
// this way.
pub type Closure = distinct u8

pub fn Closure.open() -> Closure { 0 }

// A tick counts down before it lets cars in. So a junction that's closed for ten ticks opens at the
// 11th, and is still shown as closed after the tenth.
pub fn Closure.lasting(ticks: u8) -> Closure {
  if ticks == 0 { 0 } else { Closure(ticks + 1) }
}

// The tick at which it opens, counting from now. It's 0 if it's open already.
pub fn Closure.opens_in(self) -> u8 { u8(self) }

pub fn Closure.is_over(self) -> Bool { self == 0 }

pub fn Closure.after_tick(self) -> Closure {
  if @is_over() { self } else { self - 1 }
}

pub spec fn counts_down(before: Closure, after: Closure) -> Bool {
  after.opens_in() == max(Int(before.opens_in()) - 1, 0)
}
