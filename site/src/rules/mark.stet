// What a solo player has penciled on a strut. No rule reads it.
import json { Json }

pub type Mark = suspect | sound
Mark is Json
