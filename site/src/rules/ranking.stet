// The models in order of their margins.
import ./conditions { Conditions }
import ./content { margin_of, share_of }
import ./parts { Model }

// A car that qualifies by less than this many points is on the edge.
pub const edge_points = 2

pub table Verdict | label: Str {
  failing         | "Pays duty"
  on_edge         | "On the edge"
  clear           | "Clear"
}

// The margin is in hundredths of a point, as `margin_of` gives it.
pub fn verdict_for(margin: Int) -> Verdict {
  claim (result == :failing) == (margin < 0)

  // The owner's 2 points are written out to pin `edge_points`, so that a change fails the proof.
  claim (result == :clear) == (margin >= 200)

  if margin < 0 { :failing } else if margin < edge_points * 100 { :on_edge } else { :clear }
}

// The model with the least margin comes first.
pub fn ranked(models: [Model], under: Conditions) -> List<Model> {
  claim is_permutation(result, models)
  claim every at in 1..result.size {
    share_of(result[at - 1].components, under) <= share_of(result[at].components, under)
  }

  models.sorted_by(model => margin_of(model, under))
}

expect [-1, 0, 199, 200].map(verdict_for) == [:failing, :on_edge, :on_edge, :clear]
