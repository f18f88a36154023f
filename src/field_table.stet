// Gives each field a handle, and remembers one of its sides, from which a walk finds the others.
import ./edge { Edge }

// The number that the mesh holds for the land beyond the district. No field has it.
pub const outside: u32 = 0xffff_ffff

// Refers to a field until that's merged into another. The number can index a caller's own table,
// and is used again with a later generation. Other maps and undone work use the same numbers and
// generations, so a handle also has the fingerprint of the land that its field began as.
pub data Field { number: u32, generation: u32, fingerprint: u64 }

// The field is on the left of its side. A vacant slot has none.
type Slot { generation: u32, fingerprint: u64, side: Edge? }

fn Slot.handle(self, number: u32) -> Field {
  Field { number, generation: @generation, fingerprint: @fingerprint }
}

pub type FieldTable { slots: List<Slot> = [], vacant: List<u32> = [] }
  claim @slots.size <= outside
  // No number is handed out while it's in use.
  claim every number in @vacant { number < @slots.size and @slots[number].side is none }
  claim @vacant.all_distinct(number => number)
  claim every method { @honors_handles_of(old self) }

pub fn FieldTable.new() -> FieldTable {
  claim every number: u32 { result.anchor(number) is none }

  FieldTable {}
}

// A field for each of these sides, numbered by its position.
pub fn FieldTable.of(sides: [Edge], fingerprints: [u64]) -> FieldTable {
  require sides.size == fingerprints.size <= outside
  claim every number: u32 { result.anchor(number) == sides.get(number) }
  claim every field: Field {
    if result.has(field) { fingerprints.get(field.number) == field.fingerprint }
  }

  slots = List.filled_by(sides.size, i => Slot {
    generation: 0,
    fingerprint: fingerprints[i],
    side: sides[i],
  })

  FieldTable { slots }
}

// Returns none if the handle doesn't refer to a field.
pub fn FieldTable.side(self, field: Field) -> Edge? {
  claim result == if @has(field) { @anchor(field.number) } else { none }
  claim if @has_expired(field) { result is none }

  slot = try @slots.get(field.number)
  if slot.handle(field.number) == field { slot.side } else { none }
}

// The side that's remembered for the field with this number, if there's such a field.
pub spec fn FieldTable.anchor(self, number: u32) -> Edge? { (try @slots.get(number)).side }

pub spec fn FieldTable.has(self, field: Field) -> Bool {
  @slots.get(field.number) is some(slot)
    and slot.generation == field.generation
    and slot.fingerprint == field.fingerprint
    and slot.side is not none
}

pub spec fn FieldTable.has_fields_of(self, earlier: FieldTable) -> Bool {
  every field: Field { @has(field) == earlier.has(field) }
}

pub spec fn FieldTable.has_expired(self, field: Field) -> Bool {
  @slots.get(field.number) is some(slot) and field.generation < slot.generation
}

// A handle that had expired still has, and one that worked either still does or has expired.
pub spec fn FieldTable.honors_handles_of(self, earlier: FieldTable) -> Bool {
  (every field: Field {
    if earlier.has_expired(field) { @has_expired(field) }
  })
    and every field: Field {
      if earlier.has(field) { @has(field) or @has_expired(field) }
    }
}

// The handle for a number that the mesh holds, or none for the outside.
pub fn FieldTable.handle(self, number: u32) -> Field? {
  claim (result is none) == (number == outside)
  claim if result is some(field) {
    field.number == number and @has(field) == (@anchor(number) is not none)
  }

  if number == outside { none } else { @slots[number].handle(number) }
}

// Every field's number is less than this.
pub fn FieldTable.slot_count(self) -> Int { @slots.size }

pub fn FieldTable.handles(self) -> List<Field> {
  claim result.all_distinct(field => field)
    and every field: Field { result.has(field) == @has(field) }

  var fields = List<Field>()
  for number, slot in @slots {
    if slot.side is not none { fields.push(slot.handle(u32(number))) }
  }

  fields
}

// The number that the next new field will have.
pub fn FieldTable.next_number(self) -> u32 {
  claim @anchor(result) is none and result != outside

  number = @vacant.last() else u32(@slots.size)
  if number == outside { panic("a map has fewer fields than edge numbers") }
  number
}

// Adds a field, under a handle that no other has or had.
pub fn FieldTable.add(edit self, side: Edge, fingerprint: u64) -> Field {
  claim result.number == (old self).next_number() and result.fingerprint == fingerprint
  claim not (old self).has(result) and not (old self).has_expired(result)
  claim every field: Field { @has(field) == ((old self).has(field) or field == result) }
  claim every number: u32 {
    @anchor(number) == if number == result.number { side } else { (old self).anchor(number) }
  }

  number = @next_number()
  if @vacant.pop() is none {
    @slots.push(Slot { generation: 0, fingerprint, side })
  } else {
    @slots[number] = Slot { ..@slots[number], fingerprint, side }
  }

  @slots[number].handle(number)
}

pub fn FieldTable.set_side(edit self, number: u32, side: Edge) {
  proved require number == outside or @anchor(number) is not none
  claim @has_fields_of(old self)
  claim every other: u32 {
    @anchor(other)
      == if other == number and number != outside { side } else { (old self).anchor(other) }
  }

  if number != outside { @slots[number].side = side }
}

// The generation can't overflow, since each field takes a new edge handle and a map has 2^30.
pub fn FieldTable.remove(edit self, field: Field) {
  require @side(field) is not none
  claim @has_expired(field)
  claim every other: Field { @has(other) == ((old self).has(other) and other != field) }
  claim every number: u32 {
    @anchor(number) == if number == field.number { none } else { (old self).anchor(number) }
  }

  @slots[field.number] = Slot {
    ..@slots[field.number],
    generation: field.generation + 1,
    side: none,
  }

  @vacant.push(field.number)
}
