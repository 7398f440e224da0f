// The numbers of days that a call can be put off for.
pub const allowed_days: List<Int> = [7, 30, 90]
