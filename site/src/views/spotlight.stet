// The door that the pointer is on, which both its card and its pin show.
import ../rules/addresses { Address }

pub var door: Address? = none

pub fn shine_on(address: Address) { @door = address }

pub fn turn_off() { @door = none }
