// A place and a half hour that a canoe has promised, and what it takes to keep that promise.
import ./canoes { Model }
import ./clock { Turn }
import ./lake { Square }
import ./routes { Pace }

pub const length = 6

// Every appointment is over by dusk.
pub const latest_start = clock.dusk - length

pub data Appointment { square: Square, start: Turn } where start <= latest_start

pub fn Appointment.end(self) -> Turn { @start + length }

pub fn Appointment.label(self) -> Text { "at {lake.label(@square)} at {clock.label(@start)}" }

pub fn Appointment.is_reachable(self, from: Square, departure: Turn, pace: Pace) -> Bool {
  from == @square
    or (departure < @start and departure + routes.turns(pace, from, @square) <= @start)
}

// Nobody knows what a canoe will take aboard at a meeting, so this has to hold for any load.
pub fn Appointment.can_follow(self, earlier: Appointment, model: Model) -> Bool {
  earlier.end() <= @start
    and model.loads.all(load => @is_reachable(earlier.square, earlier.end(), load.pace))
}
