// Which dialog is open.
pub type Dialog = new_page | shelf | drafts | rejoin | export_page | help

pub var open: Dialog? = none

pub fn show(which: Dialog) { @open = which }

pub fn close() { @open = none }
