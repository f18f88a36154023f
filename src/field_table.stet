// Gives each field a handle, and remembers one of its sides, from which a walk finds the others.
import ./edge { Edge }

// The number that the mesh holds for the land beyond the district. No field has it.
pub const outside: u32 = 0xffff_ffff

// Refers to a field until that's merged into another. The number can index a caller's own table,
// and is used again with a later generation.
pub data Field { number: u32, generation: u32 }

// The field is on the left of its side. A vacant slot has none.
type Slot { generation: u32, side: Edge? }

pub type FieldTable { slots: List<Slot> = [], vacant: List<u32> = [] }
  claim every method { @honors_handles_of(old self) }

pub fn FieldTable.new() -> FieldTable { FieldTable {} }

// Returns none if the handle doesn't refer to a field.
pub fn FieldTable.side(self, field: Field) -> Edge? {
  claim if @has_expired(field) { result is none }

  slot = try @slots.get(field.number)
  if slot.generation == field.generation { slot.side } else { none }
}

pub spec fn FieldTable.has_expired(self, field: Field) -> Bool {
  @slots.get(field.number) is some(slot) and field.generation < slot.generation
}

// A handle that had expired still has.
pub spec fn FieldTable.honors_handles_of(self, earlier: FieldTable) -> Bool {
  every field: Field {
    if earlier.has_expired(field) { @has_expired(field) }
  }
}

// The handle for a number that the mesh holds, or none for the outside.
pub fn FieldTable.handle(self, number: u32) -> Field? {
  if number == outside { none } else { Field { number, generation: @slots[number].generation } }
}

// Every field's number is less than this.
pub fn FieldTable.slot_count(self) -> Int { @slots.size }

pub fn FieldTable.handles(self) -> List<Field> {
  var fields = List<Field>()
  for number, slot in @slots {
    if slot.side is not none {
      fields.push(Field { number: u32(number), generation: slot.generation })
    }
  }

  fields
}

// The new handle works once it has been given a side.
pub fn FieldTable.add(edit self) -> Field {
  number = @vacant.pop() else {
    @slots.push(Slot { generation: 0, side: none })
    u32(@slots.size - 1)
  }

  Field { number, generation: @slots[number].generation }
}

pub fn FieldTable.set_side(edit self, number: u32, side: Edge) {
  if number != outside { @slots[number].side = side }
}

// The generation can't overflow, since each field takes a new edge handle and a map has 2^30.
pub fn FieldTable.remove(edit self, field: Field) {
  require @side(field) is not none
  claim @has_expired(field)

  @slots[field.number] = Slot { generation: field.generation + 1, side: none }
  @vacant.push(field.number)
}
