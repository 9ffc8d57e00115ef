{
  "start": "2027-01-08T00:00:00Z",
  "end": "2027-01-08T06:00:00Z",
  "link": { "block_bytes": 16, "exchange_seconds": 30, "tries": 3 },
  "antennas": [
    { "name": "svalbard", "turn_seconds": 90 },
    { "name": "troll", "turn_seconds": 60 }
  ],
  "satellites": [
    { "name": "wren", "covered_until": "2027-01-08T04:00:00Z" },
    { "name": "lark", "covered_until": "2027-01-08T03:30:00Z" },
    { "name": "kite", "covered_until": "2027-01-08T01:00:00Z" }
  ],
  "passes": [
    { "satellite": "wren", "antenna": "svalbard", "start": "2027-01-08T00:10:00Z", "end": "2027-01-08T00:14:00Z" },
    { "satellite": "kite", "antenna": "troll", "start": "2027-01-08T00:11:00Z", "end": "2027-01-08T00:12:00Z" },
    { "satellite": "wren", "antenna": "svalbard", "start": "2027-01-08T01:45:00Z", "end": "2027-01-08T01:49:00Z" },
    { "satellite": "lark", "antenna": "svalbard", "start": "2027-01-08T01:45:00Z", "end": "2027-01-08T01:49:00Z" },
    { "satellite": "kite", "antenna": "troll", "start": "2027-01-08T01:46:00Z", "end": "2027-01-08T01:52:00Z" },
    { "satellite": "lark", "antenna": "troll", "start": "2027-01-08T02:35:00Z", "end": "2027-01-08T02:41:00Z" }
  ],
  "uploads": [
    { "name": "day-8", "satellite": "wren", "start": "2027-01-08T04:00:00Z", "end": "2027-01-08T12:00:00Z", "instructions": "04:20 image Oslo; 09:05 downlink Svalbard" },
    { "name": "day-8", "satellite": "lark", "start": "2027-01-08T03:30:00Z", "end": "2027-01-08T12:00:00Z", "instructions": "05:00 calibrate; 07:40 image Lima; 11:00 charge" },
    { "name": "day-8", "satellite": "kite", "start": "2027-01-08T01:00:00Z", "end": "2027-01-08T12:00:00Z", "instructions": "02:15 image Perth; 08:30 downlink Troll" }
  ],
  "faults": {
    "outages": [
      { "antenna": "svalbard", "start": "2027-01-08T00:00:00Z", "end": "2027-01-08T00:30:00Z" }
    ]
  }
}
