{"items": [
  {"id": 1, "picture": "p1", "person": "ana", "role": "volunteer", "at": "2026-07-10T19:00:00+12:00", "species": ["stoat"]},
  {"id": 2, "picture": "p1", "person": "ben", "role": "volunteer", "at": "2026-07-11T19:00:00+12:00", "species": ["stoat"]},
  {"id": 3, "picture": "p2", "person": "ana", "role": "volunteer", "at": "2026-07-12T19:00:00+12:00", "species": ["rat"]},
  {"id": 4, "picture": "p2", "person": "ben", "role": "volunteer", "at": "2026-07-13T19:00:00+12:00", "species": ["stoat"]},
  {"id": 5, "picture": "p2", "person": "ana", "role": "volunteer", "at": "2026-07-14T19:00:00+12:00", "species": ["stoat"]},
  {"id": 6, "picture": "p3", "person": "ana", "role": "volunteer", "at": "2026-07-15T19:00:00+12:00", "species": ["stoat"]},
  {"id": 7, "picture": "p3", "person": "ben", "role": "volunteer", "at": "2026-07-16T19:00:00+12:00", "species": ["stoat"]},
  {"id": 8, "picture": "p3", "person": "eru", "role": "expert", "at": "2026-07-17T19:00:00+12:00", "species": ["rat"]},
  {"id": 9, "picture": "p4", "person": "ana", "role": "volunteer", "at": "2026-07-18T19:00:00+12:00", "species": []},
  {"id": 10, "picture": "p4", "person": "ben", "role": "volunteer", "at": "2026-07-19T19:00:00+12:00", "species": []},
  {"id": 11, "picture": "p5", "person": "ana", "role": "volunteer", "at": "2026-07-20T19:00:00+12:00", "species": ["rat"]},
  {"id": 12, "picture": "p5", "person": "ben", "role": "volunteer", "at": "2026-07-21T19:00:00+12:00", "species": ["rat"]},
  {"id": 13, "picture": "p6", "person": "ana", "role": "volunteer", "at": "2026-07-22T19:00:00+12:00", "species": ["stoat"]},
  {"id": 14, "picture": "p7", "person": "ana", "role": "volunteer", "at": "2025-07-10T19:00:00+12:00", "species": ["stoat"]},
  {"id": 15, "picture": "p7", "person": "ben", "role": "volunteer", "at": "2025-07-11T19:00:00+12:00", "species": ["stoat"]},
  {"id": 16, "picture": "p8", "person": "ana", "role": "volunteer", "at": "2025-07-10T19:00:00+12:00", "species": ["stoat"]},
  {"id": 17, "picture": "p8", "person": "ben", "role": "volunteer", "at": "2025-07-11T19:00:00+12:00", "species": ["stoat"]},
  {"id": 18, "picture": "p9", "person": "ana", "role": "volunteer", "at": "2025-07-10T19:00:00+12:00", "species": ["stoat"]},
  {"id": 19, "picture": "p9", "person": "ben", "role": "volunteer", "at": "2025-07-11T19:00:00+12:00", "species": ["stoat"]}
], "next": null}
