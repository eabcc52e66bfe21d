// What an account may do.
import json { Json }
import sql { Row }

// In order of rank, since the server library knows a role by its number. Each role may do all that
// the ones before it may.
pub type Role = guest | observer | reviewer | admin
pub Role is Json
pub Role is Row
