// Sources and device lists that the tests of several commands use.

pub const small_source = """
  0x1 label/pay
    default = "Pay"
    de = "Zahlen"
  0x2 label/cancel
    default = "Cancel"
    de = "Abbrechen"
  0x3 color/toolbar
    default = #0a3d62
  0x4 icon/card
    xhdpi = icon "res/xhdpi/card.png"
  """

pub const small_devices = "London phone = en-GB-xhdpi\nBerlin phone = de-DE-hdpi\n"

// This has variants for 419, and one resource with no default.
pub const regional = """
  0x1 label/computer
    default = "Computer"
    es = "Ordenador"
    es-419 = "Computadora"
  0x2 label/atm
    default = "ATM"
    es = "Cajero"
    es-419-large = "Cajero automático"
    es-MX = "Cajero MX"
  0x3 label/fee
    default = "Fee"
    es = "Comisión"
    419 = "Charge"
  0x4 color/brand
    default = #0a3d62
    419 = #008000
    large = #ffffff
    001 = #111111
  0x5 label/terms
    es = "Condiciones"
  0x6 label/footer
    default = @label/terms
  """

pub const first_release = """
  0x1 label/pay
    default = "Pay"
    de = "Zahlen"
    fr = "Payer"
    fr-CA = "Régler"
  0x2 label/title
    default = @label/pay
  0x3 label/fraud
    default = "We will never ask for your PIN or password by phone, text or email. If someone does, hang up and call the number on the back of your card. We will never ask you to move money to a safe account."
    de = "Wir fragen Sie niemals per Telefon, SMS oder E-Mail nach Ihrer PIN oder Ihrem Passwort."
    es = "Nunca le pediremos su PIN ni su contraseña por teléfono, SMS o correo electrónico. Si alguien lo hace, cuelgue y llame al número que figura en el reverso de su tarjeta."
    fr = "Nous ne vous demanderons jamais votre code secret par téléphone, SMS ou courriel. Si cela arrive, raccrochez et appelez le numéro au dos de votre carte. Nous ne vous demanderons jamais de virer votre argent vers un compte sûr."
  0x4 label/cheque
    default = "Deposit a cheque"
  0x6 icon/debit
    default = icon "res/drawable/contactless_debit_card_front.png"
    xhdpi = icon "res/drawable-xhdpi/contactless_debit_card_front.png"
    xxhdpi = icon "res/drawable-xxhdpi/contactless_debit_card_front.png"
  0x7 icon/credit
    default = icon "res/drawable/contactless_credit_card_front.png"
    xhdpi = icon "res/drawable-xhdpi/contactless_credit_card_front.png"
    xxhdpi = icon "res/drawable-xxhdpi/contactless_credit_card_front.png"
  0x8 icon/branch
    default = icon "res/drawable/nearest_branch_map_marker.png"
    xhdpi = icon "res/drawable-xhdpi/nearest_branch_map_marker.png"
    xxhdpi = icon "res/drawable-xxhdpi/nearest_branch_map_marker.png"
  0x9 icon/lock
    default = icon "res/drawable/card_frozen_padlock_badge.png"
    xhdpi = icon "res/drawable-xhdpi/card_frozen_padlock_badge.png"
    xxhdpi = icon "res/drawable-xxhdpi/card_frozen_padlock_badge.png"
  """

pub const first_devices = """
  London phone = en-GB-xxhdpi
  Paris phone = fr-FR-xhdpi
  Montreal tablet = fr-CA-large-xhdpi
  Berlin phone = de-DE-xhdpi
  Zurich phone = de-CH-xhdpi
  """

// This changes a label, removes one and adds another.
pub fn second_release() -> Text {
  first_release
    .replace(`fr = "Payer"`, `fr = "Payer maintenant"`)
    .replace("0x4 label/cheque", "0x5 label/save")
    .replace("Deposit a cheque", "Save")
}

pub const second_devices = """
  Paris phone = fr-FR-xhdpi
  London phone = en-GB-xxhdpi
  Montreal tablet = fr-CA-large-xhdpi
  Zurich phone = fr-CH-xhdpi
  Madrid phone = es-ES-xhdpi
  """

// These names would give away what the bank is planning.
pub const secret_source = """
  0x7f010001 label/pay
    default = "Pay"
    fr = "Payer"
    de = "Zahlen"
  0x7f010002 label/crypto_wallet_launch
    default = @label/pay
  0x7f01000a label/fraud_warning
    default = "We will never ask for your PIN or password by phone, text or email. If someone does, hang up and call the number on the back of your card."
    de = "Wir fragen Sie niemals per Telefon, SMS oder E-Mail nach Ihrer PIN oder Ihrem Passwort. Legen Sie auf und rufen Sie die Nummer auf Ihrer Karte an."
    fr = "Nous ne vous demanderons jamais votre code secret par téléphone, SMS ou courriel. Si cela arrive, raccrochez et appelez le numéro au dos de votre carte."
  0x2 label/debug_hint
    default = "label/pay"
  0x7f020001 icon/premium_metal_card
    xhdpi = icon "res/drawable-xhdpi/contactless_debit_card_front_with_chip_and_hologram.png"
  0x7f020002 icon/branch_finder
    default = icon "res/drawable/nearest_branch_map_marker.png"
    xhdpi = icon "res/drawable-xhdpi/nearest_branch_map_marker_with_opening_hours.png"
  """

pub const secret_devices = "London phone = en-GB-xhdpi\nParis phone = fr-FR-xhdpi\n"

pub fn next_secret_source() -> Text {
  added = "\n0x7f01000b label/joint_account_pilot\n  default = \"Share\"\n"
  secret_source.replace(`"Payer"`, `"Payer maintenant"`) + added
}
