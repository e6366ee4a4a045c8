# A few of a banking app's resources.
0x7f010001 label/greeting
  default = "Welcome back"
  de = "Willkommen zurück"
  es = "Hola de nuevo"
  fr = "Bon retour"
  fr-CA = "Rebonjour"
0x7f010002 label/fraud_warning
  default = "We will never ask for your PIN or password by phone, text or email."
  de = "Wir fragen Sie niemals per Telefon, SMS oder E-Mail nach Ihrer PIN oder Ihrem Passwort."
  es = "Nunca le pediremos su PIN ni su contraseña por teléfono, SMS o correo electrónico."
  fr = "Nous ne vous demanderons jamais votre code secret par téléphone, SMS ou courriel."
0x7f010003 label/home_title
  default = @label/greeting
0x7f020001 color/brand
  default = #0a3d62
  CA = #c8102e
0x7f020002 color/toolbar
  default = @color/brand
  large = #ffffffe6
0x7f030001 icon/card
  mdpi = icon "res/mdpi/card.png"
  xhdpi = icon "res/xhdpi/card.png"
  xxhdpi = icon "res/xxhdpi/card.png"
