{
  "date": "2027-03-01",
  "flights": [
    { "number": "KA410", "from": "MAN", "to": "ORD", "max_kg": 32, "max_cm": 280, "customs": true },
    { "number": "KA88", "from": "ORD", "to": "ASE", "max_kg": 30, "max_cm": 203 },
    { "number": "KA12", "from": "MAN", "to": "LHR", "max_kg": 32, "max_cm": 240 },
    { "number": "KA700", "from": "LGW", "to": "DXB", "max_kg": 45, "max_cm": 300 },
    { "number": "KA702", "from": "DXB", "to": "SIN", "max_kg": 45, "max_cm": 300, "customs": true }
  ],
  "bookings": [
    {
      "reference": "K7QX2M",
      "flights": ["KA410", "KA88"],
      "travelers": [
        { "given_name": "Ana", "surname": "Rivera", "fare": "plus" },
        { "given_name": "Leo", "surname": "Rivera", "fare": "basic", "child": true },
        { "given_name": "Mia", "surname": "Rivera", "fare": "infant" }
      ]
    },
    {
      "reference": "P3LD9W",
      "flights": ["KA410", "KA88"],
      "travelers": [{ "given_name": "Tom", "surname": "de Groot", "fare": "standard" }]
    },
    {
      "reference": "B5ZN4T",
      "flights": ["KA12", "KA700", "KA702"],
      "travelers": [{ "given_name": "Zoë", "surname": "Müller", "fare": "business" }]
    }
  ]
}
