{
  "as_of": "2027-01-10",
  "modules": [{"id": "anchors"}],
  "guides": [{"id": "mara", "group_limit": 6}, {"id": "jo", "group_limit": 2}],
  "cancellation_policies": [
    {"cause": "thaw", "offers_make_up": true, "offers_transfer": true, "repay_in": "credit"}
  ],
  "courses": [
    {"id": "intro", "days": [
      {"date": "2027-01-10", "guide": "mara", "module": "anchors", "cancelled": "thaw"}
    ]},
    {"id": "wall-jan", "series": "wall", "requires": ["anchors"],
     "days": [{"date": "2027-01-23", "guide": "jo"}]},
    {"id": "wall-feb", "series": "wall", "requires": ["anchors"],
     "days": [{"date": "2027-02-06", "guide": "jo"}]}
  ],
  "make_up_days": [
    {"id": "haffner", "date": "2027-01-30", "guide": "mara", "module": "anchors", "spare_places": 1}
  ],
  "students": [
    {"id": "ann", "bookings": [
      {"course": "intro", "paid_cents": 21000},
      {"course": "wall-jan", "paid_cents": 55000}
    ]}
  ]
}
