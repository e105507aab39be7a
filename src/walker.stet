// What's known about one badge.

pub type Badge = Int where 1 <= it <= 999_999_999

pub type PersonName = Text where 1 <= it.size <= 200
pub type PhoneNumber = Text where 1 <= it.size <= 40
pub data Entry { name: PersonName, phone: PhoneNumber? = none }

pub data Walker { entry: Entry? = none }
