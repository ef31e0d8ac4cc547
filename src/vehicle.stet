// Vehicles, and which of them a part or a repair is meant for.
import json { Json }
import time { Date }

pub data Vehicle { model: Text? = none, engine: Text, built: Date }
pub Vehicle is Json
