// What the page calls things.

pub fn letter(stone: Int) -> Text { "{Char(u8(Int('A') + stone))}" }
