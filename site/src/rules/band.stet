// The band of margins that's brushed, and how a drag changes it.
import ./axis { reach }
import ./conditions { Conditions }
import ./content { margin_of }
import ./parts { Model }

pub type Edge = Int where -reach <= it <= reach

// Its edges are in whole points.
pub data Band { low: Edge, high: Edge } where low <= high

pub const whole = Band { low: -reach, high: reach }

// A band has its low edge but not its high one, so that 0 parts the cars that fail from those that
// qualify. At an end of the axis it also has the margins beyond, since they're drawn there.
pub fn Band.has(self, margin: Int) -> Bool {
  claim if -reach * 100 <= margin < reach * 100 {
    result == (@low <= margin.floor_div(100) < @high)
  }

  claim if margin < -reach * 100 { result == (@low == -reach) }
  claim if margin >= reach * 100 { result == (@high == reach) }
  claim if self == whole { result }
  claim if result and @low == 0 { margin >= 0 }
  claim if result and @high == 0 { margin < 0 }

  (@low == -reach or margin >= @low * 100) and (@high == reach or margin < @high * 100)
}

pub fn Band.select(self, models: [Model], under: Conditions) -> List<Model> {
  models.filter(model => @has(margin_of(model, under)))
}

// A place on the axis, in hundredths of a point.
pub type Spot = Int where -reach * 100 <= it <= reach * 100

pub fn spot_at(fraction: F64) -> Spot {
  ((fraction * 2.0 - 1.0) * F64(reach * 100)).to_int_clamped(-reach * 100, reach * 100)
}

// A drag either stretches a band from a fixed place, or slides the one that was there.
pub type Grip = stretch(anchor: Spot) | slide(band: Band, from: Spot)

// How near an edge a press has to be to take hold of it.
const edge_reach = 60

pub fn Band.grip(self, at: Spot) -> Grip {
  if self == whole { return :stretch(at) }
  if (at - @low * 100).abs() <= edge_reach { return :stretch(@high * 100) }
  if (at - @high * 100).abs() <= edge_reach { return :stretch(@low * 100) }
  if @has(at) { :slide(self, at) } else { :stretch(at) }
}

pub fn Grip.dragged(self, to: Spot) -> Band {
  claim if self is :slide(band, _) { result.high - result.low == band.high - band.low }

  match self {
    :stretch(anchor) => Band {
      low: nearest_point(min(anchor, to)),
      high: nearest_point(max(anchor, to)),
    }
    :slide(band, from) => {
      step = nearest_point(to - from).clamp(-reach - band.low, reach - band.high)
      Band { low: band.low + step, high: band.high + step }
    }
  }
}

fn nearest_point(hundredths: Int) -> Int { (hundredths + 50).floor_div(100) }
