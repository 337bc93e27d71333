// Whether the page is saying that a number, typed or in its address, isn't a road's.
import ./address

pub var is_shown = address.has_bad_number()

pub fn show() { @is_shown = true }

pub fn forget() { @is_shown = false }
