// Writing a map out as a plan.
part of parcels

// The district as plain data. Its parcels are in the order of `fields`, and each boundary that has
// a ditch is a run.
pub fn ParcelMap.plan(self) -> Plan {
  parcels =
    @fields().map(field => @corners(field) catch _ { panic("a listed field is on the map") })
  runs = @boundaries().filter_map(edge => {
    Run { ditch: try @mesh.ditch(edge), path: [@mesh.origin(edge), @mesh.origin(edge.reversed())] }
  })

  Plan { parcels, runs }
}
