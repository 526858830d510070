{"items": [
  {"id": "d1", "site": "ridge", "start": "2026-07-01T09:00:00+12:00", "services": [{"at": "2026-07-06T14:00:00+12:00", "found": "dead", "pictures": 4}], "removed": true},
  {"id": "d2", "site": "creek", "start": "2026-07-02T10:00:00+12:00", "services": [{"at": "2026-07-06T15:00:00+12:00", "found": "working", "pictures": 2}]},
  {"id": "d3", "site": "ridge", "start": "2025-07-01T09:00:00+12:00", "services": [{"at": "2025-07-06T14:00:00+12:00", "found": "working", "pictures": 2}], "removed": true},
  {"id": "d4", "site": "creek", "start": "2025-07-01T09:00:00+12:00", "services": [{"at": "2025-07-06T14:00:00+12:00", "found": "working", "pictures": 1}], "removed": true}
], "next": null}
