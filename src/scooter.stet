// What's known of each scooter.

// Such as its serial number.
pub type Name = Text where 1 <= it.size <= 200

pub data Scooter { name: Name }
