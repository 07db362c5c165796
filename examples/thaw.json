{
  "as_of": "2027-01-10",
  "modules": [
    {"id": "movement"},
    {"id": "anchors", "requires": ["movement"]}
  ],
  "guides": [{"id": "mara", "group_limit": 6}, {"id": "jo", "group_limit": 4}],
  "cancellation_policies": [{"cause": "thaw", "offers_make_up": true, "repay_in": "credit"}],
  "absence_policies": [
    {"cause": "illness", "offers_make_up": true, "repay_in": "credit", "penalty_percent": 25}
  ],
  "courses": [
    {"id": "intro-ice", "days": [
      {"date": "2027-01-09", "guide": "mara", "module": "movement"},
      {"date": "2027-01-10", "guide": "mara", "module": "anchors", "cancelled": "thaw"}
    ]},
    {"id": "weeping-wall", "requires": ["anchors"], "days": [{"date": "2027-01-23", "guide": "jo"}]}
  ],
  "make_up_days": [
    {"id": "haffner", "date": "2027-01-16", "guide": "jo", "module": "anchors",
     "spare_places": 2, "other_students": 3}
  ],
  "students": [
    {"id": "ann", "bookings": [
      {"course": "intro-ice", "paid_cents": 42000,
       "attendance": [{"date": "2027-01-09", "attended": true}]},
      {"course": "weeping-wall", "paid_cents": 55000}
    ]},
    {"id": "bo", "bookings": [
      {"course": "intro-ice", "paid_cents": 42000,
       "attendance": [{"date": "2027-01-09", "attended": true}]},
      {"course": "weeping-wall", "paid_cents": 55000}
    ]}
  ]
}
