// A split keyboard of 36 keys, with 12 one-shot keys, two toggled layers and 30 combos.

combo Esc          J K
combo Tab          D F
combo Enter        K L
combo Bspc         U I
combo Del          I O
combo CapsLock     F J
combo -            H J
combo =            N M
combo '            L ;
combo `            Q W
combo [            E R
combo ]            Y U
combo \            . /
combo Ctrl+Z       Z X
combo Ctrl+C       X C
combo Ctrl+V       C V
combo Ctrl         S D
combo Alt          A S
combo Ctrl+Shift   S D F
combo Shift        M ,
combo Gui          , .
combo (fun)        Space Enter
combo (nav)        V B
combo Menu         O P

layer base
Q       W       E           R           T         Y         U           I           O       P
A(Gui)  S(Alt)  D(Ctrl)     F(Shift)    G         H         J(Shift)    K(Ctrl)     L(Alt)  ;(Gui)
Z       X       C           V           B         N         M           ,           .       /
                once:Shift  Space(nav)  once:fun  once:sym  Enter(sym)  once:Ctrl
combo Insert       W E
combo PrtSc        R T

layer nav
Esc       xxx       xxx        xxx         toggle:num  Home  PgDn  PgUp  End    xxx
once:Gui  once:Alt  once:Ctrl  once:Shift  xxx         Left  Down  Up    Right  Del
Ctrl+Z    Ctrl+X    Ctrl+C     Ctrl+V      xxx         xxx   xxx   xxx   xxx    xxx
                    ___        ___         ___         ___   ___   ___
combo Home         H J
combo End          K L

layer sym
!  @  #    $    %    ^    &           *          (         )
`  -  =    +    '    \    once:Shift  once:Ctrl  once:Alt  once:Gui
[  ]  {    }    "    xxx  xxx         ___        ___       ___
      ___  ___  ___  ___  ___         ___

layer num
xxx  xxx  xxx   xxx    ___  xxx  7    8    9  xxx
Gui  Alt  Ctrl  Shift  xxx  xxx  4    5    6  0
xxx  xxx  xxx   xxx    xxx  xxx  1    2    3  xxx
          ___   ___    ___  ___  ___  ___
combo NumpadEnter  K L

layer fun
F1     F2   F3    F4     F5   F6   F7     F8     F9   F10
Gui    Alt  Ctrl  Shift  F11  F12  Shift  Ctrl   Alt  Gui
AltGr  xxx  xxx   xxx    xxx  xxx  Mute   VolUp  xxx  toggle:game
            ___   ___    ___  ___  ___    ___

// Nothing leads out of this layer, so its keys are listed as ones that can't be typed.
layer game
F13  ___  ___  F14    F15  ___  ___    ___  ___  ___
___  ___  ___  ___    F16  ___  ___    ___  ___  ___
___  ___  ___  ___    ___  ___  ___    ___  ___  xxx
          ___  ___    ___  ___  ___    ___
combo Pause        J K
