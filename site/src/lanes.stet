// Lays out one nutrient's lane of the control chart. Across, a vial is one unit wide. Down, the
// lane runs from 0 to 100, with a perfect control at 50 and the tolerance from 28 to 72.
import ./controls { Check }
import ./nutrients { Nutrient }
import ./run { Run }

pub const band = 22.0

// A control that's far out is drawn at the lane's edge.
const furthest = 40.0

pub data Point { key position: Size, y: F64 }

// The stretch that a failed control puts in doubt, from the control before it to the one after.
pub data Shadow { key position: Size, from: F64, to: F64 }

pub data Lane { points: List<Point>, shadows: List<Shadow> }

pub fn middle(position: Size) -> F64 { F64(position) + 0.5 }

pub fn lay_out(run: Run, nutrient: Nutrient) -> Lane {
  var lane = Lane { points: [], shadows: [] }
  for position in 0..run.vials.size {
    check = controls.check_at(run, position, nutrient) else continue
    y = height(check, F64(run.methods.of(nutrient).tolerance)) else continue
    lane.points.push(Point { position, y })
    if check.has_failed() {
      from = controls.before(run.vials, position).map(middle) else 0.0
      to = controls.after(run.vials, position).map(middle) else F64(run.vials.size)
      lane.shadows.push(Shadow { position, from, to })
    }
  }

  lane
}

fn height(check: Check, tolerance: F64) -> F64? {
  match check {
    :unread => none
    :too_low => 50.0 + furthest
    :too_high => 50.0 - furthest
    :passed(recovery) | :drifted(recovery) => {
      50.0 - ((recovery.to_float() - 100.0) / tolerance * band).clamp(-furthest, furthest)
    }
  }
}
