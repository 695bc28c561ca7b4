[{"id": 1, "runbook": "bounce", "edition": 1, "standing": "current", "closed": false, "status": "running", "next": {"step": {"number": 2, "mark": "recoverable", "warnings": [], "name": "stop", "instruction": "Do stop.", "requires": [], "requires_absent": [], "establishes": [], "removes": ["cache-up"], "atomic": false, "via": [], "if_it_fails": {"undo_steps": [2, 1], "safe_state": "normal"}, "once_done": {"undo_steps": [2, 1], "safe_state": "normal"}}}, "conditions": {"holds": ["cache-up", "notice"], "absent": [], "unknown": []}, "way_back": {"undo_steps": [1], "safe_state": "normal"}, "allowed": ["done", "failed", "back_out", "close"], "reports": [{"type": "done", "step": 1, "by": "ann", "at": "2027-01-09T05:30:28.422Z"}]}, {"id": 2, "runbook": "bounce", "edition": 1, "standing": "current", "closed": false, "status": "running", "next": {"step": {"number": 2, "mark": "recoverable", "warnings": [], "name": "stop", "instruction": "Do stop.", "requires": [], "requires_absent": [], "establishes": [], "removes": ["cache-up"], "atomic": false, "via": [], "if_it_fails": {"undo_steps": [2, 1], "safe_state": "normal"}, "once_done": {"undo_steps": [2, 1], "safe_state": "normal"}}}, "conditions": {"holds": ["cache-up", "notice"], "absent": [], "unknown": []}, "way_back": {"undo_steps": [2, 1], "safe_state": "normal"}, "allowed": ["done", "failed", "back_out", "close"], "reports": [{"type": "done", "step": 1, "by": "ann", "at": "2027-01-09T05:30:28.430Z"}, {"type": "failed", "step": 2, "by": "ann", "at": "2027-01-09T05:30:28.433Z"}, {"type": "observed", "holds": ["cache-up"], "by": "ann", "at": "2027-01-09T05:30:28.441Z"}, {"type": "retry", "by": "ann", "at": "2027-01-09T05:30:28.444Z"}]}, {"id": 3, "runbook": "bounce", "edition": 1, "standing": "current", "closed": true, "status": "backed_out", "next": null, "conditions": {"holds": ["cache-up"], "absent": ["notice"], "unknown": []}, "way_back": null, "allowed": [], "reports": [{"type": "done", "step": 1, "by": "ann", "at": "2027-01-09T05:30:28.453Z"}, {"type": "back_out", "by": "ann", "at": "2027-01-09T05:30:28.460Z"}, {"type": "done", "undo_step": 1, "by": "ann", "at": "2027-01-09T05:30:28.469Z"}, {"type": "close", "by": "ann", "at": "2027-01-09T05:30:28.477Z"}]}]
