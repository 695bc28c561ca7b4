{"runbook":"rebuild","title":"Rebuild","edition":1,"revision":1,"standing":"current","reviewer":"rev","published_at":"2027-01-09T02:49:23.606Z","procedures":[],"plan":{"start":{"holds":["old-data","alerts-on"],"absent":["healthy"]},"safe_states":[{"name":"well","holds":["healthy","alerts-on"],"absent":[]}],"points_of_no_return":[1],"steps":[{"number":1,"mark":"point_of_no_return","warnings":["This is a point of no return. Once you begin, there may be no way back.","Alerts go off."],"name":"silence","instruction":"Do silence.","requires":[],"requires_absent":[],"establishes":[],"removes":["alerts-on"],"atomic":false,"via":[],"if_it_fails":null,"once_done":null},{"number":2,"mark":"past_no_return","warnings":["You are past a point of no return. There may be no way back from this step."],"name":"look","instruction":"Do look.","requires":[],"requires_absent":[],"establishes":[],"removes":[],"atomic":false,"via":[],"if_it_fails":null,"once_done":null},{"number":3,"mark":"past_no_return","warnings":["You are past a point of no return. There may be no way back from this step."],"name":"wipe","instruction":"Do wipe.","requires":[],"requires_absent":[],"establishes":[],"removes":["old-data"],"atomic":false,"via":[],"if_it_fails":null,"once_done":null},{"number":4,"mark":"past_no_return","warnings":["You are past a point of no return. There may be no way back from this step."],"name":"restore","instruction":"Do restore.","requires":[],"requires_absent":[],"establishes":["healthy"],"removes":[],"atomic":false,"via":[],"if_it_fails":null,"once_done":{"undo_steps":[1],"safe_state":"well"}}],"undo_steps":[{"number":1,"undoes_step":1,"name":"unsilence","instruction":"Do unsilence.","requires":[],"requires_absent":[],"establishes":["alerts-on"],"removes":[]}]}}