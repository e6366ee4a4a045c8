# The devices that the bank supports.
London phone = en-GB-xxhdpi
Paris phone = fr-FR-420dpi
Montreal tablet = fr-CA-large-xhdpi
Berlin phone = de-DE-hdpi
