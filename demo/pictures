{"items": [
  {"id": "p1", "deployment": "d1", "taken_at": "2026-07-01T23:55:00+12:00"},
  {"id": "p2", "deployment": "d1", "taken_at": "2026-07-02T00:05:00+12:00"},
  {"id": "p3", "deployment": "d1", "taken_at": "2026-07-03T21:00:00+12:00"},
  {"id": "p4", "deployment": "d1", "taken_at": "2026-07-04T15:00:00+12:00"},
  {"id": "p5", "deployment": "d2", "taken_at": "2026-07-03T02:00:00+12:00"},
  {"id": "p6", "deployment": "d2", "taken_at": "2026-07-04T22:00:00+12:00"},
  {"id": "p7", "deployment": "d3", "taken_at": "2025-07-01T21:30:00+12:00"},
  {"id": "p8", "deployment": "d3", "taken_at": "2025-07-03T04:10:00+12:00"},
  {"id": "p9", "deployment": "d4", "taken_at": "2025-07-03T23:15:00+12:00"}
], "next": null}
