// The ids of the animals that tests name. A test imports them from ./cast.

pub const domino = host_named("Domino")
pub const sickle = host_named("Sickle")
pub const flint = host_named("Flint")
pub const vesper = host_named("Vesper")
pub const kite = host_named("Kite")
pub const mantilla = host_named("Mantilla")
pub const zephyr = host_named("Zephyr")
pub const mabel = host_named("Mabel")
pub const honu = host_named("Honu")
pub const barnaby = host_named("Barnaby")
pub const olive = host_named("Olive")

pub const pip = remora_named("Pip")
pub const burr = remora_named("Burr")
pub const fig = remora_named("Fig")
pub const nib = remora_named("Nib")
pub const odo = remora_named("Odo")
pub const wick = remora_named("Wick")
pub const ivy = remora_named("Ivy")

fn host_named(name: Str) -> Size {
  hosts.find_where(host => host.0 == name) else panic("it isn't in the cast")
}

fn remora_named(name: Str) -> Size {
  remoras.find_where(remora => remora == name) else panic("it isn't in the cast")
}
