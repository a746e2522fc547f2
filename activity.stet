// Condenses raw field changes into a short history of sessions, bulk actions and reversals.

pub module

import ./core/timeline

pub type Change = timeline.Change
