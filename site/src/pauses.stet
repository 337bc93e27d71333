// The story waits for a player who is reading the guide, or is in another tab.
import tab

pub var shows_guide = false

pub live is_player_here = tab.visible and not @shows_guide

pub fn open_guide() { @shows_guide = true }

pub fn close_guide() { @shows_guide = false }
