// Sources and device lists that the tests of several commands use.

pub const small_source = """
  0x1 label/pay
    default = "Pay"
    de = "Zahlen"
  0x2 label/cancel
    default = "Cancel"
    de = "Abbrechen"
  0x3 color/toolbar
    default = #0a3d62
  0x4 icon/card
    xhdpi = icon "res/xhdpi/card.png"
  """

// This has variants for 419, and one resource with no default.
pub const regional = """
  0x1 label/computer
    default = "Computer"
    es = "Ordenador"
    es-419 = "Computadora"
  0x2 label/atm
    default = "ATM"
    es = "Cajero"
    es-419-large = "Cajero automático"
    es-MX = "Cajero MX"
  0x3 label/fee
    default = "Fee"
    es = "Comisión"
    419 = "Charge"
  0x4 color/brand
    default = #0a3d62
    419 = #008000
    large = #ffffff
    001 = #111111
  0x5 label/terms
    es = "Condiciones"
  0x6 label/footer
    default = @label/terms
  """
