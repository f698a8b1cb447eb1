// One driver's time on standby, from signing in until they're off duty.
import ./limits { Hours }
import ./minutes { Minute }

// Of two drivers, the one whose `turn` is lower is ahead in the rotation.
pub data Shift { driver_id: Text, driver_name: Text, hours: Hours, turn: Int }

pub fn Shift.is_on_duty(self, now: Minute) -> Bool { now < @hours.end }
