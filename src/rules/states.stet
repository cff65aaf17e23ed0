// What has become of a flight. Time alone never changes that, and the last two are final.
import json { Json }
import sql { Row }

pub type State = scheduled | departed | canceled
pub State is Json
pub State is Row
