{
  "basic": "@£$¥èéùìòÇ\nØø\rÅåΔ_ΦΓΛΩΠΨΣΘΞÆæßÉ !\"#¤%&'()*+,-./0123456789:;<=>?¡ABCDEFGHIJKLMNOPQRSTUVWXYZÄÖÑÜ§¿abcdefghijklmnopqrstuvwxyzäöñüà",
  "extension": "\f^{}\\[~]|€",
  "gsm": { "single": 160, "per_part": 153 },
  "unicode": { "single": 70, "per_part": 67 }
}
