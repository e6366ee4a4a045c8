// Sources and device lists that the tests of several commands use.

pub const small_source = """
  0x1 label/pay
    default = "Pay"
    de = "Zahlen"
  0x2 label/cancel
    default = "Cancel"
    de = "Abbrechen"
  0x3 color/toolbar
    default = #0a3d62
  0x4 icon/card
    xhdpi = icon "res/xhdpi/card.png"
  """
