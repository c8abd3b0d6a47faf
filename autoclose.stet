// Inserts, steps over and removes closing brackets and quotes as someone types.

pub module

import ./core/edits

pub type Selection = edits.Selection
pub type Edit = edits.Edit
pub type BadRange = edits.BadRange
