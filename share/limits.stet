// The page checks a request against this too, so it can't stay in src/.
pub const most_nights = 21
