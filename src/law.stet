// How the flow through an opening or a fan depends on the pressure drop along it. No flow falls as
// the drop rises, which is why a building has only one set of balanced flows.
import ./building { Fan, MinDrop, Opening }

// Below this drop, in Pa, flow is proportional to it. A power law is infinitely steep at zero.
const laminar_drop = 1e-6
const orifice_exponent = 0.5

pub type Law =
  | power(coefficient: F64, exponent: F64)
  | fan_curve(free_flow: F64, stall_pressure: F64)
  | constant(flow: F64)

pub fn of_opening(opening: Opening) -> Law {
  if opening.is_open and opening.open_coefficient is some(coefficient) {
    :power(coefficient, orifice_exponent)
  } else {
    :power(opening.coefficient, opening.exponent)
  }
}

// The solver knows an opening only by its ends and its law.
pub proof fn min_drop_is_ignored(opening: Opening, min_drop: MinDrop?) {
  claim identical(of_opening(Opening { ..opening, min_drop }), of_opening(opening))
}

pub fn of_fan(fan: Fan) -> Law {
  if not fan.is_running or fan.flow == 0.0 { return :constant(0.0) }
  if fan.stall_pressure is some(stall) { :fan_curve(fan.flow, stall) } else { :constant(fan.flow) }
}

pub fn Law.flow(self, drop: F64) -> F64 {
  match self {
    :power(coefficient, exponent) => drop * flow_per_pascal(coefficient, exponent, drop)
    :fan_curve(free_flow, stall_pressure) => free_flow * (1.0 + drop / stall_pressure)
    :constant(flow) => flow
  }
}

fn flow_per_pascal(coefficient: F64, exponent: F64, drop: F64) -> F64 {
  coefficient * max(drop.abs(), laminar_drop).pow(exponent - 1.0)
}

// Returns the slope of the line from the law's point at `drop` to its point at the `wanted` flow.
// Newton's method would use the tangent, but on a square root that swings from one side of zero to
// the other forever. The line lands on the wanted flow, and becomes the tangent as they meet.
pub fn Law.slope(self, drop: F64, wanted: F64) -> F64 {
  match self {
    :power(coefficient, exponent) => {
      wanted_drop = drop_for(coefficient, exponent, wanted)
      if (wanted_drop - drop).abs() > 1e-6 * max(drop.abs(), laminar_drop) {
        return (wanted - @flow(drop)) / (wanted_drop - drop)
      }

      ratio = flow_per_pascal(coefficient, exponent, drop)
      if drop.abs() < laminar_drop { ratio } else { exponent * ratio }
    }
    :fan_curve(free_flow, stall_pressure) => free_flow / stall_pressure
    :constant(_) => 0.0
  }
}

fn drop_for(coefficient: F64, exponent: F64, flow: F64) -> F64 {
  size = max((flow.abs() / coefficient).pow(1.0 / exponent), laminar_drop)
  flow / flow_per_pascal(coefficient, exponent, size)
}
