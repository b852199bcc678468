// Reads what was saved, which may be damaged.
import json
import ./progress { Progress }

pub fn read(saved: Str) -> Progress? { json.try_decode<Progress>(saved) }
