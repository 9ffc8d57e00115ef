{
  "start": "2027-01-08T00:00:00Z",
  "end": "2027-01-08T00:16:40Z",
  "link": { "block_bytes": 1, "exchange_seconds": 10, "tries": 2 },
  "antennas": [
    { "name": "a", "turn_seconds": 20 }
  ],
  "satellites": [
    { "name": "wren", "covered_until": "2027-01-08T00:01:40Z" },
    { "name": "lark", "covered_until": "2027-01-08T00:15:00Z" }
  ],
  "passes": [
    { "satellite": "wren", "antenna": "a", "start": "2027-01-08T00:00:00Z", "end": "2027-01-08T00:00:30Z" },
    { "satellite": "wren", "antenna": "a", "start": "2027-01-08T00:05:00Z", "end": "2027-01-08T00:05:30Z" },
    { "satellite": "wren", "antenna": "a", "start": "2027-01-08T00:10:00Z", "end": "2027-01-08T00:10:30Z" },
    { "satellite": "lark", "antenna": "a", "start": "2027-01-08T00:05:00Z", "end": "2027-01-08T00:05:30Z" },
    { "satellite": "lark", "antenna": "a", "start": "2027-01-08T00:11:40Z", "end": "2027-01-08T00:12:10Z" }
  ],
  "uploads": [
    { "name": "v1", "satellite": "wren", "start": "2027-01-08T00:01:40Z", "end": "2027-01-08T00:16:40Z", "instructions": "xx" },
    { "name": "v2", "satellite": "wren", "start": "2027-01-08T00:01:40Z", "end": "2027-01-08T00:16:40Z", "instructions": "xx", "ready": "2027-01-08T00:03:20Z", "replaces": "v1" },
    { "name": "v3", "satellite": "wren", "start": "2027-01-08T00:01:40Z", "end": "2027-01-08T00:16:40Z", "instructions": "xx", "ready": "2027-01-08T00:05:50Z", "replaces": "v2" },
    { "name": "v1", "satellite": "lark", "start": "2027-01-08T00:15:00Z", "end": "2027-01-08T00:16:40Z", "instructions": "xx" }
  ]
}
