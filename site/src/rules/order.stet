// What the player can tell a pilot to do.
import ./route { Stop }
import ./world { Field }

pub type Order =
  // An ordinary order replaces all of the pilot's stops.
  | go_to(Stop)
  | land_at(Field)
  | fly_task
  // An addition keeps them.
  | add(Stop)
  | land_after(Field)

pub fn Order.is_addition(self) -> Bool { self is :add(_) | :land_after(_) }

pub fn Order.stop(self) -> Stop? {
  if self is :go_to(stop) | :add(stop) { stop } else { none }
}

pub fn Order.field(self) -> Field? {
  if self is :land_at(field) | :land_after(field) { field } else { none }
}

// The same order, as an addition.
pub fn Order.added(self) -> Order {
  match self {
    :go_to(stop) => :add(stop)
    :land_at(field) => :land_after(field)
    else => self
  }
}
