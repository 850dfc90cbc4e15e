// Refuses the spellings of a time that the CSV library would read as another time.
import csv

// A decoded row has lost its time's spelling, so this decodes that column again, as text. It's done
// just for the failure, which then gives the line and column as the library's own do.
pub fn check(text: Str, options: csv.RecordOptions) { _ = csv.decode<TypedRow>(text, ',', options) }

pub data TypedRow { arrival: TypedTime }

TypedRow is csv.Csv

// The message is the library's for any other bad time.
type TypedTime = Text
  where not could_be_misread(it), "must be a date and time, such as 2026-01-02T03:04:05Z"

fn could_be_misread(time: Str) -> Bool {
  parts = split(time) else return false
  parts.has_space_in_time_of_day() or parts.has_am_or_pm()
}

// In `2027-01-06 11:15:34.022 +0100 CET`, these are `11`, `15:34.022` and `CET`.
data TimeParts { hour: Str, minutes_and_seconds: Str, zone_name: Str }

const clock_chars = ascii_set("0123456789:. ")

// Returns none if there's no colon, and so no time of day to misread.
fn split(time: Str) -> TimeParts? {
  (date_and_hour, some(after_hour)) = time.cut(':') else return none
  zone_at = after_hour.skip(0, clock_chars)
  (_offset, zone_name) = after_hour[zone_at..].cut(' ')
  TimeParts {
    hour: date_and_hour.last_bytes(2),
    minutes_and_seconds: after_hour[..zone_at].trim_end(),
    zone_name: zone_name else "",
  }
}

// The library drops such a space, so it would read `34. 22` as 34.220.
fn TimeParts.has_space_in_time_of_day(self) -> Bool {
  @hour.has(' ') or @minutes_and_seconds.has(' ')
}

// The library refuses `+0100 PM`, but with another space it would ignore the PM as a zone's name.
fn TimeParts.has_am_or_pm(self) -> Bool { @zone_name.replace(" ", "").lower_ascii() is "am" | "pm" }
