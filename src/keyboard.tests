const ctrl = Modifiers { ctrl: true }

fn typing(key: Str) -> Binding? { Binding { tap: :send(Combination { key }) } }

fn two_keys() -> Keyboard {
  Keyboard {
    keys: [PhysicalKey { name: "A", hand: :left }, PhysicalKey { name: "B", hand: :right }],
    layers: [
      Layer { bindings: [typing("A"), typing("B")] },
      Layer { bindings: [typing("1"), typing("2")] },
      Layer { bindings: [Binding { hold: :modifiers(ctrl) }, none] },
    ],
  }
}

fn typed(key: Key, active: Active) -> Combination? {
  active.sent_by(try two_keys().tap_of(key, active))
}

test "the highest layer that's on and binds a key decides, in whichever order they came on" {
  (lower, upper) = (Held { trigger: 8, hold: :layer(1) }, Held { trigger: 9, hold: :layer(2) })
  expect typed(0, Active {}) == Combination { key: "A" }
  expect typed(1, Active { held: [upper] }) == Combination { key: "B" }
  active = Active { held: each([lower, upper], [upper, lower]) }
  expect typed(0, active) is none
  expect two_keys().hold_of(0, active) == :modifiers(ctrl)
  expect typed(1, active) == Combination { key: "2" }
}

test "a tap is sent with the modifiers that are held" {
  expect typed(1, Active { held: [Held { trigger: 0, hold: :modifiers(ctrl) }] })
    == Combination { modifiers: ctrl, key: "B" }
}
