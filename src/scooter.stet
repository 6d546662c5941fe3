// What's known of each scooter.
import json { Json }
import ./grid { Cell }
import ./pack { Memory }

// Such as its serial number.
pub type Name = Text where 1 <= it.size <= 200

// A controller may come with a pack that this service never made, so any short text is accepted.
pub type ReportedPack = Text where it.size <= 64

// What a scooter says of itself. `pack` is the id of the one that it carries, if it has one.
pub data Report { position: Cell, memory: Memory, pack: ReportedPack? = none }
pub Report is Json

// `offered` is the id of the pack that the scooter was told to carry.
pub data CheckIn { at: Moment, report: Report, offered: Text }

pub data Scooter { name: Name, last_check_in: CheckIn? = none }
