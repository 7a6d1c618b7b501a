{
  "messages": [
    {"id": "m1", "customer": "Baraka School", "accepted_at": "2027-01-08T07:30:12+03:00",
     "text": "Dear parent, your child’s Term 1 fees of KES 12,500 are due on Monday 11 January. Please pay by M-PESA and keep the confirmation message. Asante sana.",
     "price_per_part": 0.8, "billed_parts": 3, "part_count": 3,
     "parts": [
       {"number": 1, "carrier_id": "a1", "submitted_at": "2027-01-08T07:30:12+03:00"},
       {"number": 2, "carrier_id": "a2", "submitted_at": "2027-01-08T07:30:12+03:00"},
       {"number": 3, "carrier_id": "a3", "submitted_at": "2027-01-08T07:30:12+03:00"}]},
    {"id": "m2", "customer": "Baraka School", "accepted_at": "2027-01-08T07:41:55+03:00",
     "text": "Dear parent, Wanjirũ has been chosen for the county music festival. The bus leaves at 7am.",
     "price_per_part": 0.8, "billed_parts": 2, "part_count": 2,
     "parts": [
       {"number": 1, "carrier_id": "a4", "submitted_at": "2027-01-08T07:41:55+03:00"},
       {"number": 2, "carrier_id": "a5", "submitted_at": "2027-01-08T07:41:55+03:00"}]},
    {"id": "m3", "customer": "Umoja Sacco", "accepted_at": "2027-01-08T12:05:03+03:00",
     "text": "Salio lako ni KES 4,210. Asante.",
     "price_per_part": 0.8, "billed_parts": 2, "part_count": 1,
     "parts": [
       {"number": 1, "carrier_id": "a1", "submitted_at": "2027-01-08T12:05:03+03:00"}]},
    {"id": "m4", "customer": "Umoja Sacco", "accepted_at": "2027-01-08T16:20:40+03:00",
     "text": "Mkopo wako umeidhinishwa.",
     "price_per_part": 0.8, "billed_parts": 1, "part_count": 1,
     "parts": [
       {"number": 1, "carrier_id": "a2", "submitted_at": "2027-01-08T16:20:40+03:00"}]}
  ],
  "receipts": [
    {"id": "a1", "submitted_at": "2027-01-08T12:05:00+03:00", "status": "DELIVRD"},
    {"id": "a3", "submitted_at": "2027-01-08T07:30:00+03:00", "status": "DELIVRD"},
    {"id": "a1", "submitted_at": "2027-01-08T07:30:00+03:00", "status": "DELIVRD"},
    {"id": "a5", "submitted_at": "2027-01-08T07:41:00+03:00", "status": "EXPIRED"},
    {"id": "a2", "submitted_at": "2027-01-08T16:20:00+03:00", "status": "ENROUTE"},
    {"id": "a2", "submitted_at": "2027-01-08T07:30:00+03:00", "status": "DELIVRD"},
    {"id": "a4", "submitted_at": "2027-01-08T07:41:00+03:00", "status": "DELIVRD"},
    {"id": "a1", "submitted_at": "2027-01-08T07:30:00+03:00", "status": "ENROUTE"},
    {"id": "b7", "submitted_at": "2027-01-08T09:00:00+03:00", "status": "DELIVRD"}
  ]
}
