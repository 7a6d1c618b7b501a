[
  {"from": "‘", "to": "'"},
  {"from": "’", "to": "'"},
  {"from": "“", "to": "\""},
  {"from": "”", "to": "\""},
  {"from": "–", "to": "-"},
  {"from": "—", "to": "-"},
  {"from": "…", "to": "..."},
  {"from": "\u00a0", "to": " "},
  {"from": "\u200b", "to": ""},
  {"from": "ĩ", "to": "i"},
  {"from": "ũ", "to": "u"},
  {"from": "Ĩ", "to": "I"},
  {"from": "Ũ", "to": "U"}
]
