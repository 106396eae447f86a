// How many days ahead a return date may be, and how long a developer can make a quarantine last.
pub const max_quarantine_days = 90
