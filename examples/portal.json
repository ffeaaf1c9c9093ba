{
  "settings": {
    "browser": ["Chrome", "Firefox", "Safari", "Edge"],
    "system": ["Windows", "macOS", "Android"],
    "language": ["English", "Telugu", "Hindi", "Urdu"],
    "account": ["guest", "member", "admin"],
    "payment": ["none", "UPI", "card"]
  },
  "forbidden": [
    {"browser": "Safari", "system": "Windows"},
    {"browser": "Safari", "system": "Android"},
    {"account": "guest", "payment": "card"},
    {"account": "admin", "system": "Android", "language": "Urdu"}
  ],
  "required": [
    {"browser": "Chrome", "system": "Android", "language": "Telugu", "account": "member", "payment": "UPI"}
  ]
}
