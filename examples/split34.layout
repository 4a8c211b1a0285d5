// A split keyboard of 34 keys, with modifiers on the home row.

layer base
Q       W       E        R           T        Y      U           I        O       P
A(Gui)  S(Alt)  D(Ctrl)  F(Shift)    G        H      J(Shift)    K(Ctrl)  L(Alt)  ;(Gui)
Z       X       C        V           B        N      M           ,        .       /
                         Space(nav)  Tab      Enter  Bspc(sym)

layer nav
Esc     xxx     xxx      xxx         xxx      Home   PgDn        PgUp     End     xxx
Gui     Alt     Ctrl     Shift       xxx      Left   Down        Up       Right   Del
Ctrl+Z  Ctrl+X  Ctrl+C   Ctrl+V      xxx      xxx    xxx         xxx      xxx     xxx
                         ___         ___      ___    xxx

layer sym
1       2       3        4           5        6      7           8        9       0
`       -       =        +           '        \      Shift       Ctrl     Alt     Gui
[       ]       (        )           "        xxx    xxx         ___      ___     ___
                         (fun)       ___      ___    ___

// To get here, hold Bspc and then Space. The other order doesn't work.
layer fun
F1      F2      F3       F4          F5       F6     F7          F8       F9      F10
Gui     Alt     Ctrl     Shift       F11      F12    Shift       Ctrl     Alt     Gui
xxx     xxx     xxx      xxx         xxx      xxx    xxx         xxx      xxx     xxx
                         ___         ___      ___    ___
