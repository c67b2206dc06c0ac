{
  "revised_on": "2027-01-07",
  "holidays": ["2027-01-11"],
  "old_version": [
    {"number": "1", "text": "This report reviews the state of coastal fisheries in the Union."},
    {"number": "2", "text": "Landings fell by 4 % in 2025, mainly because of storms in the North Sea."},
    {"number": "3", "text": "The pilot scheme for electronic logbooks will end in June."},
    {"number": "4", "text": "Member States supplied all of the data used here."},
    {"number": "5", "text": "Small vessels account for most of the jobs in the sector."},
    {"number": "6", "text": "The Commission will report again in two years."}
  ],
  "new_version": [
    {"number": "1", "text": "This report reviews the state of coastal fisheries in the Union."},
    {"number": "2", "text": "Landings fell by 6 % in 2025, mainly because of storms in the North Sea."},
    {"number": "3", "text": "Small vessels account for most of the jobs in the sector."},
    {"number": "3a", "text": "Fuel prices remain the largest threat to their income, and several ports have asked for temporary aid until the spring."},
    {"number": "4", "text": "The Commission will report again in two years."},
    {"number": "5", "text": "Member States supplied all of the data used here."}
  ],
  "assignments": [
    {
      "language": "de",
      "translator": "Jonas Weber",
      "purchase_order": "PO-1041",
      "rate": 0.21,
      "discounts": [
        {"min_similarity": 90, "pay_percent": 30},
        {"min_similarity": 75, "pay_percent": 60}
      ],
      "words_per_day": 20,
      "deadline": "2027-01-08",
      "finished": ["1", "2", "3", "4"]
    },
    {
      "language": "lv",
      "translator": "Ilze Bērziņa",
      "purchase_order": "PO-1042",
      "rate": 0.165,
      "discounts": [{"min_similarity": 85, "pay_percent": 40}],
      "words_per_day": 20,
      "deadline": "2027-01-15",
      "finished": ["1"],
      "started": {"2": 7},
      "relay": {"language": "de", "length_percent": 95}
    }
  ]
}
