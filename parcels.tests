// How many edge numbers are free, which a caller can't ask.
pub fn room_of(map: ParcelMap) -> Int { map.mesh.room() }
