// The file that holds a plan.
import io
import json
import ./plan { Plan, Refusal }

// Returns none if there's no such file yet.
pub fn load(path: Path) -> Plan? {
  bytes = io.read(path) catch e {
    if e.reason is :missing { return none }
    fail Refusal { message: "can't read the plan: {e}" }
  }

  loaded = json.decode_saved<Plan>(bytes) catch e {
    fail Refusal { message: "that file doesn't hold a valid plan: {e}" }
  }

  loaded.check()
  loaded
}
