// A lower bound on the presses that remain, which steers the survey. It counts those that give
// modifiers or undo toggles, as if every key were within reach.
import ./keyboard { Keyboard }
import ./keys { Combination, Modifiers }
import ./problem { Obstacle, State }

// The fewest presses that give at least each set of modifiers, by its number.
type Prices = [Int?; 32]

// `later` has the presses for the modifiers that are new in each later combination.
type Stage { modifiers: Modifiers, is_alone: Bool, prices: Prices, later: Int }

pub type Estimate { stages: List<Stage> }

// Fails if no keys add up to a combination's modifiers.
pub fn Estimate.new(board: Keyboard, wanted: [Combination]) -> Estimate {
  var stages = List<Stage>(), later = 0
  for at, combination in reverse wanted {
    stage = Stage {
      modifiers: combination.modifiers,
      is_alone: combination.key is none,
      prices: prices_for(board, combination),
      later,
    }

    if stage.prices[stage.modifiers.number()] is none { fail Obstacle.out_of_reach }
    later = stage.presses_after(wanted.get(at - 1)?.modifiers else Modifiers {})
    stages.push(stage)
  }

  stages.reverse()
  Estimate { stages }
}

pub fn Estimate.presses_from(self, state: State) -> Int {
  for_modifiers = @stages.get(state.done)?.presses_after(state.active.modifiers()) else 0
  for_modifiers + state.active.toggled.size
}

// The press that completes a combination isn't counted, even if it gives a modifier.
fn Stage.presses_after(self, given: Modifiers) -> Int {
  price = @prices[@modifiers.number() & ~given.number()] else panic("a modifier has no price")
  @later + if @is_alone and price > 0 { price - 1 } else { price }
}

fn prices_for(board: Keyboard, wanted: Combination) -> Prices {
  var prices: Prices = [none; 32]
  prices[0] = 0
  for trigger in 0..board.trigger_count() {
    size = board.size_of(trigger)
    for layer in 0..board.layers.size {
      binding = board.binding_on(layer, trigger) else continue
      if binding.hold is some(:modifiers(held)) { add_source(edit prices, wanted, held, size) }
      if binding.tap is some(:once(:modifiers(armed))) {
        add_source(edit prices, wanted, armed, size)
      }

      if binding.tap is some(:send(sent)) and sent.key == wanted.key {
        add_source(edit prices, wanted, sent.modifiers, 0)
      }
    }
  }

  prices
}

fn add_source(edit prices: Prices, wanted: Combination, given: Modifiers, presses: Int) {
  if not wanted.modifiers.has_all(given) { return }
  for number in 0..prices.size {
    price = presses + (prices[number & ~given.number()] else continue)
    prices[number] = min(price, prices[number] else price)
  }
}
