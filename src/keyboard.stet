// A layered keyboard, and what each of its keys does while others are held.
import ./keys { Combination, Modifiers }

// Keys and layers are numbered in the order of the layout's file. Layer 0 is always on.
pub type Key = Size

// What one move presses: a key, or a combo. Combos are numbered after the last key.
pub type Trigger = Size

pub type Hold = modifiers(Modifiers) | layer(Size)

// A one-shot key's tap arms what another key would give while it's held.
pub type Tap = send(Combination) | once(Hold) | toggle(Size)

// What a key does on one layer. With both, it's a dual-role key.
pub data Binding { tap: Tap? = none, hold: Hold? = none }

// Whether the key has a way to turn on modifiers or a layer that match.
pub fn Binding.can_give(self, is_match: fn(Hold) -> Bool) -> Bool {
  if @hold is some(hold) and is_match(hold) { return true }
  match @tap {
    some(:once(armed)) => is_match(armed)
    some(:toggle(layer)) => is_match(:layer(layer))
    some(:send(_)) | none => false
  }
}

// Has a binding for each key, or none where the layers below show through.
pub data Layer { bindings: List<Binding?> }

// Keys that are pressed together, in order. `by_top_layer` has what they do while each layer is the
// highest one on.
pub data Combo { keys: List<Key>, by_top_layer: List<Binding?> } where keys.size >= 2

pub type Hand = left | right
pub data PhysicalKey { name: Text, hand: Hand }

// A fingering calls keys by name, so no two may share one.
pub data Keyboard { keys: List<PhysicalKey>, layers: List<Layer>, combos: List<Combo> = [] }
  where layers.all(layer => layer.bindings.size == keys.size)
    and have_distinct_names(keys)
    and combos.all(combo => combo.by_top_layer.size == layers.size)

fn have_distinct_names(physical: [PhysicalKey]) -> Bool {
  Set.of(physical.map(key => key.name)).size == physical.size
}

// A key or a combo that's down. It goes on doing what it did when it was pressed, whatever happens
// to the layer that it was pressed on.
pub data Held { trigger: Trigger, hold: Hold }

// All that earlier moves have left in effect.
pub data Active {
  held: List<Held> = [],
  armed_modifiers: Modifiers = Modifiers {},
  armed_layer: Size? = none,
  toggled: List<Size> = [],  // in order
}

// Whether letting go of every key would leave the keyboard as it started.
pub fn Active.is_settled(self) -> Bool {
  @armed_modifiers == Modifiers {} and @armed_layer is none and @toggled.is_empty()
}

pub fn Active.is_on(self, layer: Size) -> Bool {
  layer == 0
    or @armed_layer == layer
    or @toggled.has(layer)
    or @held.any(down => down.hold == :layer(layer))
}

pub fn Active.top_layer(self) -> Size {
  claim @is_on(result)
  claim every layer: Size {
    if @is_on(layer) { layer <= result }
  }

  var top = max(@armed_layer else 0, @toggled.max() else 0)
  for down in @held {
    if down.hold is :layer(layer) { top = max(top, layer) }
  }

  top
}

pub fn Active.is_down(self, trigger: Trigger) -> Bool { @held.any(down => down.trigger == trigger) }

pub fn Active.holds_modifiers(self, trigger: Trigger) -> Bool {
  @held.any(down => down.trigger == trigger and down.hold is :modifiers(_))
}

pub fn Active.modifiers(self) -> Modifiers {
  var all = @armed_modifiers
  for down in @held {
    if down.hold is :modifiers(modifiers) { all = all.union(modifiers) }
  }

  all
}

// `held` is kept in order, so that one set of keys is one value.
pub fn Active.hold(edit self, trigger: Trigger, hold: Hold) {
  claim every other: Trigger {
    @is_down(other) == (other == trigger or (old self).is_down(other))
  }

  @held.insert(@held.count(down => down.trigger < trigger), Held { trigger, hold })
  @armed_layer = none
}

pub fn Active.release(edit self, trigger: Trigger) { @held.retain(down => down.trigger != trigger) }

pub fn Active.tap(edit self, tap: Tap) {
  claim @held == old @held
  claim every layer: Size {
    (@toggled.has(layer) != (old @toggled).has(layer)) == (tap == :toggle(layer))
  }

  @armed_layer = none
  match tap {
    :send(_) => @armed_modifiers = Modifiers {}
    :once(:modifiers(modifiers)) => @armed_modifiers = @armed_modifiers.union(modifiers)
    :once(:layer(layer)) => @armed_layer = layer
    :toggle(layer) if @toggled.has(layer) => @toggled.retain(other => other != layer)
    :toggle(layer) => @toggled.insert(@toggled.count(other => other < layer), layer)
  }
}

// Returns what the computer receives from the tap, if anything.
pub fn Active.sent_by(self, tap: Tap) -> Combination? {
  :send(sent) = tap else return none
  Combination { key: sent.key, modifiers: sent.modifiers.union(@modifiers()) }
}

// Returns the layer that decides what `key` does. As in QMK and ZMK, that's the highest layer
// that's on and binds the key, and not the latest to be turned on.
fn Keyboard.deciding_layer(self, key: Key, active: Active) -> Size? {
  require key < @keys.size
  claim if result is some(layer) {
    layer < @layers.size and active.is_on(layer) and @layers[layer].bindings[key] is not none
  }

  claim every layer in 0..@layers.size {
    if active.is_on(layer) and @layers[layer].bindings[key] is not none {
      result is some(deciding) and layer <= deciding
    }
  }

  for layer in reverse 0..@layers.size {
    if @layers[layer].bindings[key] is not none and active.is_on(layer) { return layer }
  }

  none
}

pub fn Keyboard.binding_of(self, trigger: Trigger, active: Active) -> read Binding? {
  is_combo = trigger >= @keys.size
  @binding_on(
    if is_combo { active.top_layer() } else { try @deciding_layer(trigger, active) },
    trigger,
  )
}

pub fn Keyboard.binding_on(self, layer: Size, trigger: Trigger) -> read Binding? {
  if trigger < @keys.size { return @layers[layer].bindings[trigger] }
  @combos[trigger - @keys.size].by_top_layer[layer]
}

pub fn Keyboard.hold_of(self, trigger: Trigger, active: Active) -> Hold? {
  @binding_of(trigger, active)?.hold
}

pub fn Keyboard.tap_of(self, trigger: Trigger, active: Active) -> read Tap? {
  @binding_of(trigger, active)?.tap
}

pub fn Keyboard.trigger_count(self) -> Size { @keys.size + @combos.size }

pub fn Keyboard.keys_of(self, trigger: Trigger) -> List<Key> {
  if @combos.get(trigger - @keys.size) is some(combo) { combo.keys } else { [trigger] }
}

pub fn Keyboard.size_of(self, trigger: Trigger) -> Size {
  if @combos.get(trigger - @keys.size) is some(combo) { combo.keys.size } else { 1 }
}

pub fn Keyboard.keys_in_hand(self, trigger: Trigger, hand: Hand) -> Int {
  if @combos.get(trigger - @keys.size) is some(combo) {
    return combo.keys.count(key => @keys[key].hand == hand)
  }

  if @keys[trigger].hand == hand { 1 } else { 0 }
}

pub fn Keyboard.presses(self, trigger: Trigger, key: Key) -> Bool {
  if @combos.get(trigger - @keys.size) is some(combo) {
    combo.keys.has(key)
  } else {
    key == trigger
  }
}

pub fn Keyboard.share_key(self, one: Trigger, other: Trigger) -> Bool {
  claim every key: Key {
    if @presses(one, key) and @presses(other, key) { result }
  }

  claim if one == other { result }

  combo = @combos.get(one - @keys.size) else return @presses(other, one)
  combo.keys.any(key => @presses(other, key))
}

pub fn Keyboard.is_up(self, trigger: Trigger, active: Active) -> Bool {
  claim every held: Trigger {
    if result and active.is_down(held) { not @share_key(held, trigger) }
  }

  not active.held.any(down => @share_key(down.trigger, trigger))
}

pub fn Keyboard.has_binding_on(self, layer: Size, is_match: fn(Binding) -> Bool) -> Bool {
  for trigger in 0..@trigger_count() {
    if @binding_on(layer, trigger) is some(binding) and is_match(binding) { return true }
  }

  false
}

pub fn Keyboard.has_binding(self, is_match: fn(Binding) -> Bool) -> Bool {
  for layer in 0..@layers.size {
    if @has_binding_on(layer, is_match) { return true }
  }

  false
}

pub fn Keyboard.is_plain(self) -> Bool {
  @combos.is_empty() and not @has_binding(binding => binding.tap is some(:once(_) | :toggle(_)))
}
