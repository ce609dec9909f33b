// Finds every worthwhile train journey from a station over a whole day.

pub module

import ./timetable

pub type Time = timetable.Time
pub type Seconds = timetable.Seconds
pub type Station = timetable.Station
pub type Call = timetable.Call
pub type Train = timetable.Train
pub type TimetableError = timetable.TimetableError
pub type BadCall = timetable.BadCall
