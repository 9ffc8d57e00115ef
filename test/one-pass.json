{
  "start": "1970-01-01T00:00:00Z",
  "end": "1970-01-01T01:00:00Z",
  "link": { "block_bytes": 4, "exchange_seconds": 10 },
  "antennas": [{ "name": "north", "turn_seconds": 30 }],
  "satellites": [
    { "name": "lark", "covered_until": "1970-01-01T02:00:00Z" },
    { "name": "wren", "covered_until": "1970-01-01T00:30:00Z" }
  ],
  "passes": [
    { "satellite": "wren", "antenna": "north", "start": "1970-01-01T00:10:00Z", "end": "1970-01-01T00:15:00Z" }
  ],
  "uploads": [
    { "name": "next", "satellite": "wren", "start": "1970-01-01T00:25:00Z", "end": "1970-01-01T02:00:00Z", "instructions": "image Oslo" }
  ]
}
