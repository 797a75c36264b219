{"type": "clearance", "at": "2026-06-01T09:00:00Z", "rescuer": "Ada"}
{"type": "clearance", "at": "2026-06-01T09:00:00Z", "rescuer": "Bram"}
{"type": "clearance", "at": "2026-06-01T09:00:00Z", "rescuer": "Carys"}
{"type": "clearance", "at": "2026-06-01T09:00:00Z", "rescuer": "Dev"}
{"type": "clearance", "at": "2026-06-01T09:00:00Z", "rescuer": "Elin"}
{"type": "clearance", "at": "2026-06-01T09:00:00Z", "rescuer": "Femi"}
{"type": "clearance", "at": "2026-06-01T09:00:00Z", "rescuer": "Gus"}
{"type": "clearance", "at": "2026-06-01T09:00:00Z", "rescuer": "Hana"}
{"type": "clearance", "at": "2026-06-01T09:00:00Z", "rescuer": "Ivo"}
{"type": "clearance", "at": "2026-06-01T09:00:00Z", "rescuer": "Jo"}
{"type": "exercise", "start": "2026-09-12T09:00:00Z", "end": "2026-09-12T12:00:00Z", "celsius": 18, "practice": ["first aid"], "crew": {"Ada": null, "Bram": null, "Carys": null, "Dev": null, "Elin": null, "Femi": null, "Gus": null, "Hana": null, "Ivo": null, "Jo": null}}
{"type": "exercise", "start": "2026-10-24T09:00:00Z", "end": "2026-10-24T11:00:00Z", "celsius": 22, "practice": ["apparatus"], "crew": {"Ada": "BG1", "Bram": "BG2", "Carys": "BG3", "Dev": "BG4", "Elin": "BG5", "Femi": "BG6", "Gus": "BG7", "Hana": "BG8", "Ivo": "BG9", "Jo": "BG10"}}
{"type": "service", "at": "2026-10-25T16:00:00Z", "set": "BG1"}
{"type": "service", "at": "2026-10-25T16:00:00Z", "set": "BG2"}
{"type": "service", "at": "2026-10-25T16:00:00Z", "set": "BG3"}
{"type": "service", "at": "2026-10-25T16:00:00Z", "set": "BG4"}
{"type": "service", "at": "2026-10-25T16:00:00Z", "set": "BG5"}
{"type": "service", "at": "2026-10-25T16:00:00Z", "set": "BG6"}
{"type": "service", "at": "2026-10-25T16:00:00Z", "set": "BG7"}
{"type": "service", "at": "2026-10-25T16:00:00Z", "set": "BG8"}
{"type": "service", "at": "2026-10-25T16:00:00Z", "set": "BG9"}
{"type": "service", "at": "2026-10-25T16:00:00Z", "set": "BG10"}
{"type": "exercise", "start": "2026-12-19T09:00:00Z", "end": "2026-12-19T11:00:00Z", "celsius": 22, "practice": ["apparatus"], "crew": {"Ada": "BG1", "Bram": "BG2", "Carys": "BG3", "Dev": "BG4", "Elin": "BG5", "Femi": "BG6", "Gus": "BG7", "Hana": "BG8", "Ivo": "BG9", "Jo": "BG10"}}
{"type": "service", "at": "2026-12-20T16:00:00Z", "set": "BG1"}
{"type": "service", "at": "2026-12-20T16:00:00Z", "set": "BG2"}
{"type": "service", "at": "2026-12-20T16:00:00Z", "set": "BG3"}
{"type": "service", "at": "2026-12-20T16:00:00Z", "set": "BG4"}
{"type": "service", "at": "2026-12-20T16:00:00Z", "set": "BG5"}
{"type": "service", "at": "2026-12-20T16:00:00Z", "set": "BG6"}
{"type": "service", "at": "2026-12-20T16:00:00Z", "set": "BG7"}
{"type": "service", "at": "2026-12-20T16:00:00Z", "set": "BG8"}
{"type": "service", "at": "2026-12-20T16:00:00Z", "set": "BG9"}
{"type": "service", "at": "2026-12-20T16:00:00Z", "set": "BG10"}
{"type": "stand_down", "at": "2027-01-04T10:00:00Z", "rescuer": "Jo"}
{"type": "check", "at": "2027-01-05T10:00:00Z", "set": "BG10", "passed": false}
{"type": "call_out", "start": "2027-01-06T02:00:00Z", "end": "2027-01-06T04:00:00Z", "celsius": 29.5, "crew": {"Ada": "BG1", "Bram": "BG2", "Carys": "BG3", "Dev": "BG4"}}
{"type": "service", "at": "2027-01-06T15:00:00Z", "set": "BG1"}
{"type": "service", "at": "2027-01-06T15:00:00Z", "set": "BG2"}
{"type": "service", "at": "2027-01-06T15:00:00Z", "set": "BG3"}
{"type": "service", "at": "2027-01-06T15:00:00Z", "set": "BG4"}
{"type": "call_out", "start": "2027-01-08T13:00:00Z", "end": "2027-01-08T15:00:00Z", "celsius": 31, "crew": {"Ada": "BG1", "Bram": "BG2", "Carys": "BG3", "Dev": "BG4"}}
{"type": "service", "at": "2027-01-08T21:00:00Z", "set": "BG1"}
{"type": "service", "at": "2027-01-08T21:00:00Z", "set": "BG2"}
{"type": "service", "at": "2027-01-08T21:00:00Z", "set": "BG3"}
