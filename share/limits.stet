// How many days ahead a return date may be.
pub const max_quarantine_days = 90
