// A layered keyboard, and what each of its keys does while others are held.
import ./keys { Combination, Modifiers }

// Keys and layers are numbered in the order of the layout's file. Layer 0 is always on.
pub type Key = Size
pub type Hold = modifiers(Modifiers) | layer(Size)

// A one-shot key's tap arms what another key would give while it's held.
pub type Tap = send(Combination) | once(Hold) | toggle(Size)

// What a key does on one layer. With both, it's a dual-role key.
pub data Binding { tap: Tap? = none, hold: Hold? = none }

// Whether the key has a way to turn on modifiers or a layer that match.
pub fn Binding.can_give(self, is_match: fn(Hold) -> Bool) -> Bool {
  if @hold is some(hold) and is_match(hold) { return true }
  match @tap {
    some(:once(armed)) => is_match(armed)
    some(:toggle(layer)) => is_match(:layer(layer))
    some(:send(_)) | none => false
  }
}

// Has a binding for each key, or none where the layers below show through.
pub data Layer { bindings: List<Binding?> }

// Keys that are pressed together, in order. `by_top_layer` has what they do while each layer is the
// highest one on.
pub data Combo { keys: List<Key>, by_top_layer: List<Binding?> }

pub type Hand = left | right
pub data PhysicalKey { name: Text, hand: Hand }

// A fingering calls keys by name, so no two may share one.
pub data Keyboard { keys: List<PhysicalKey>, layers: List<Layer>, combos: List<Combo> = [] }
  where layers.all(layer => layer.bindings.size == keys.size)
    and have_distinct_names(keys)
    and combos.all(combo => combo.by_top_layer.size == layers.size)

fn have_distinct_names(physical: [PhysicalKey]) -> Bool {
  Set.of(physical.map(key => key.name)).size == physical.size
}

// A key that's down. It goes on doing what it did when it was pressed, whatever happens to the
// layer that it was pressed on.
pub data Held { key: Key, hold: Hold }

// All that earlier moves have left in effect.
pub data Active {
  held: List<Held> = [],
  armed_modifiers: Modifiers = Modifiers {},
  armed_layer: Size? = none,
  toggled: List<Size> = [],  // in order
}

// Whether letting go of every key would leave the keyboard as it started.
pub fn Active.is_settled(self) -> Bool {
  @armed_modifiers == Modifiers {} and @armed_layer is none and @toggled.is_empty()
}

pub fn Active.is_on(self, layer: Size) -> Bool {
  layer == 0
    or @armed_layer == layer
    or @toggled.has(layer)
    or @held.any(down => down.hold == :layer(layer))
}

pub fn Active.is_down(self, key: Key) -> Bool { @held.any(down => down.key == key) }

pub fn Active.holds_modifiers(self, key: Key) -> Bool {
  @held.any(down => down.key == key and down.hold is :modifiers(_))
}

pub fn Active.modifiers(self) -> Modifiers {
  var all = @armed_modifiers
  for down in @held {
    if down.hold is :modifiers(modifiers) { all = all.union(modifiers) }
  }

  all
}

// `held` is kept in order, so that one set of keys is one value.
pub fn Active.hold(edit self, key: Key, hold: Hold) {
  @held.insert(@held.count(down => down.key < key), Held { key, hold })
  @armed_layer = none
}

pub fn Active.release(edit self, key: Key) { @held.retain(down => down.key != key) }

pub fn Active.tap(edit self, tap: Tap) {
  @armed_layer = none
  match tap {
    :send(_) => @armed_modifiers = Modifiers {}
    :once(:modifiers(modifiers)) => @armed_modifiers = @armed_modifiers.union(modifiers)
    :once(:layer(layer)) => @armed_layer = layer
    :toggle(layer) if @toggled.has(layer) => @toggled.retain(other => other != layer)
    :toggle(layer) => @toggled.insert(@toggled.count(other => other < layer), layer)
  }
}

// Returns what the computer receives from the tap, if anything.
pub fn Active.sent_by(self, tap: Tap) -> Combination? {
  :send(sent) = tap else return none
  Combination { key: sent.key, modifiers: sent.modifiers.union(@modifiers()) }
}

// Returns the layer that decides what `key` does. As in QMK and ZMK, that's the highest layer
// that's on and binds the key, and not the latest to be turned on.
fn Keyboard.deciding_layer(self, key: Key, active: Active) -> Size? {
  require key < @keys.size
  claim if result is some(layer) {
    layer < @layers.size and active.is_on(layer) and @layers[layer].bindings[key] is not none
  }

  claim every layer in 0..@layers.size {
    if active.is_on(layer) and @layers[layer].bindings[key] is not none {
      result is some(deciding) and layer <= deciding
    }
  }

  for layer in reverse 0..@layers.size {
    if @layers[layer].bindings[key] is not none and active.is_on(layer) { return layer }
  }

  none
}

pub fn Keyboard.hold_of(self, key: Key, active: Active) -> Hold? {
  @layers[try @deciding_layer(key, active)].bindings[key]?.hold
}

pub fn Keyboard.tap_of(self, key: Key, active: Active) -> read Tap? {
  @layers[try @deciding_layer(key, active)].bindings[key]?.tap
}

pub fn Keyboard.has_binding(self, is_match: fn(Binding) -> Bool) -> Bool {
  @layers.any(layer => layer.bindings.any(bound => bound is some(binding) and is_match(binding)))
}
