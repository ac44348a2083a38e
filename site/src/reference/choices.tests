// What an analyst can do on the page, and a plain record of what they've chosen so far.
import random { Rng }
import test_tabs { BrowserTab }
import ../data/fleet { models }
import ../rules/money { Currency }
import ../rules/parts { Model }
import ./calculation { World, world_in }

pub type Step =
  | month(index: Int)
  | threshold(percent: Int)
  | shift(Currency, percent: Int)
  | back_to_records

// The defaults are how the page opens.
pub data Choices { month: Int = 23, threshold: Int = 75, shifts: [Int; 9] = [0; 9] }

pub fn Choices.is_supposing(self) -> Bool { @threshold != 75 or @shifts.any(shift => shift != 0) }

pub fn Choices.world(self) -> World { @world_in(@month) }

pub fn Choices.world_in(self, month: Int) -> World { world_in(month, @shifts, @threshold) }

pub fn Choices.lineup(self) -> List<Model> {
  world = @world()
  models.sorted_by(model => world.margin(model))
}

// Takes a step on the page and in the record. A step whose control isn't there is left out of both.
pub fn Choices.apply(edit self, step: Step, tab: BrowserTab) {
  match step {
    :month(month) => {
      tab.type("Month", "{month}")
      @month = month
    }
    :threshold(threshold) => {
      tab.type("Threshold", "{threshold}")
      @threshold = threshold
    }
    :shift(currency, shift) => {
      tab.type("Move the {currency.label}", "{shift}")
      @shifts[Int(currency)] = shift
    }
    :back_to_records => if @is_supposing() {
      tab.click("Back to the records")
      @threshold = 75
      @shifts = [0; 9]
    }
  }
}

// The numbers cover the whole of each slider.
pub fn random_step(edit rng: Rng) -> Step {
  match rng.below(8) {
    0..=2 => :month(rng.below(24))
    3 => :threshold(rng.between(60, 90))
    4..=6 => :shift(Currency.all[rng.between(1, 8)], rng.between(-20, 20))
    else => :back_to_records
  }
}
