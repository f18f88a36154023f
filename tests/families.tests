// Gives each field's handle to every map of a family that's made by changes, undos and loads.
import parcels { Field, max_edges }
import random
import ./changes
import ./expectations { expect_expired }
import ./plane
import ./random_plans { pick }
import ./trial { Trial }

// One of a family of maps, with the land that each of its fields began as, by the field's number.
type Version { trial: Trial, beginnings: Map<u32, Set<plane.Step>> = Map() }

test "any map accepts a handle only for a field that began as the handle's land" (seed: u64) {
  var rng = random.new(seed), given = List<(Field, Set<plane.Step>)>()
  var versions: List<Version> = [Version { trial: Trial(seed, max_edges) }]
  versions[0].note_new_fields(edit given)
  for _ in 0..40 {
    // Going on from any version but the last is an undo.
    var version = pick(edit rng, if rng.chance(0.7) { versions.last_items(1) } else { versions })
    version.trial.rng = random.new(rng.next())
    if rng.chance(0.2) {
      version = Version { trial: version.trial.restarted() }
      version.note_new_fields(edit given)
    }

    for _ in 0..8 {
      _ = changes.at_random(edit version.trial, split_chance: 0.6)
      version.note_new_fields(edit given)
    }

    versions.push(version)
  }

  for version in versions {
    map = version.trial.map
    for (field, land) in given {
      if map.has_field(field) {
        expect version.beginnings[field.number] == land
      } else if rng.chance(0.05) {
        expect_expired(map, field)
      }
    }
  }
}

// Records the land of each field that has just begun, and forgets those that are gone.
fn Version.note_new_fields(edit self, edit given: List<(Field, Set<plane.Step>)>) {
  var beginnings = Map<u32, Set<plane.Step>>()
  for field, ring in @trial.plain.fields {
    expect @trial.map.has_field(field)
    if not @beginnings.has(field.number) { given.push((field, Set.of(ring))) }
    beginnings[field.number] = @beginnings.get(field.number) else Set.of(ring)
  }

  @beginnings = beginnings
}

// A new map, of one parcel's outline or of them all, perhaps in another order.
fn Trial.restarted(self) -> Trial {
  var trial = copy self, plan = @frame.find_plan(@map.plan())
  if trial.rng.chance(0.5) { trial.rng.shuffle(edit plan.parcels) }
  if trial.rng.chance(0.7) {
    expect trial.load(plan, max_edges)
    return trial
  }

  Trial.of_outline(trial.rng, @frame, @width, plan.parcels[0], max_edges)
}
