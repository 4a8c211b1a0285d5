// Keyboards that the tests of several modules use.

pub const split34: Str = embed "../examples/split34.layout"

pub const two_rows = """
  layer base
  A(Gui)      S(Alt)  D(Ctrl)  J     K(Ctrl)   P
  Space(nav)  Tab     E        Q     F(Shift)  Bspc

  layer nav
  1           2       3        Left  Right     PgDn
  ___         F5      LT       Up    GT        Del
  """

pub const one_row = """
  layer base
  A(Alt) D(Ctrl) F(Shift) Space(nav) J K(Ctrl) C Tab

  layer nav
  Left Right F5 ___ + - / (
  """

pub const no_layers = """
  layer base
  Ctrl  Shift  Alt  Cmd    X  W  H  G
  C     F      Tab  Enter  ,  .  +  -
  """

pub const four_keys = """
  layer base
  A(Ctrl)  B   Tab  Space(nav)

  layer nav
  Left     F5  xxx  ___
  """
