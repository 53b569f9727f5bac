// The rheometers, and the simulation that stands in for them.
import ./campaign { Campaign, Material, Surface }
import ./slip { Millionths, Viscosity }
import ./stock { Aliquot }

// An aliquot and a fixture go on together and come off together, so a rheometer can't hold just
// one.
pub port Rheometers {
  load(rheometer: Str, aliquot: Aliquot, fixture: Str)

  // Returns none if the viscosity is outside the rheometer's range.
  measure(rheometer: Str, shear_rate: F64, gap_mm: F64) -> Viscosity?

  unload(rheometer: Str)
}

data Load { material: Material, surface: Surface }

pub shared type Simulator {
  materials: Map<Text, Material>,  // by sample
  surfaces: Map<Text, Surface>,    // by fixture
  loads: Map<Text, Load> = Map(),  // by rheometer
}

pub fn Simulator.new(plan: Campaign) -> Simulator {
  Simulator {
    materials: Map.of(plan.samples, sample => (sample.name, sample.material)),
    surfaces: Map.of(plan.fixtures.keys(), name => (name, plan.fixtures[name])),
  }
}

pub Simulator is Rheometers {
  fn load(edit self, rheometer: Str, aliquot: Aliquot, fixture: Str) {
    @loads[rheometer] = Load { material: @materials[aliquot.sample], surface: @surfaces[fixture] }
  }

  fn measure(self, rheometer: Str, shear_rate: F64, gap_mm: F64) -> Viscosity? {
    load = @loads.get(rheometer) else panic("only a loaded rheometer is read")
    to_reading(apparent_viscosity(load, shear_rate, gap_mm))
  }

  fn unload(edit self, rheometer: Str) { @loads.swap_remove(rheometer) }
}

// In floats 110 / 1.1 is below 100. This keeps such an error from deciding whether a sample slips.
const rounding_margin = 1.0 + 1e-12

// A power-law fluid, which slips at both plates once the stress is high enough. Slip acts as if
// each plate were a slip length further away, so the sample is sheared less than the rheometer
// assumes.
fn apparent_viscosity(load: Load, shear_rate: F64, gap_mm: F64) -> F64 {
  material = load.material
  viscosity = material.viscosity * shear_rate.pow(material.flow_index - 1.0)

  // The stress is the viscosity times the rate, which may be too large or too small for a float.
  if viscosity <= material.slips_above_pa / shear_rate * rounding_margin { return viscosity }

  slip_length_mm = match load.surface {
    :smooth => material.slip_length_mm
    :roughened => material.roughened_slip_length_mm
  }

  sheared_share = 1.0 / (1.0 + 2.0 * (slip_length_mm / gap_mm))
  viscosity * sheared_share.pow(material.flow_index)
}

// A rheometer shows six significant digits, or all the whole ones if there are more.
fn to_reading(viscosity: F64) -> Viscosity? {
  whole = try viscosity.to_int()
  whole_digits = if whole == 0 { 0 } else { "{whole}".size }
  Viscosity.of(try Millionths.read(viscosity.to_fixed(max(6 - whole_digits, 0))))
}
