// The spot that the pointer is on, which both its card and its pin show.
import ../rules/spots { Spot }

pub var spot: Spot? = none

pub fn shine_on(target: Spot) { @spot = target }

pub fn turn_off() { @spot = none }
