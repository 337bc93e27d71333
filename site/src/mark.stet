// The feather or the check mark that stands for a win.
import icons { Icon }
import ./records

pub fn icon(breath: Int, par: Int) -> icons.Drawing {
  if records.earns_feather(breath, par) { icons.feather } else { icons.check }
}

// This has a label, for where no words beside it say what it means.
pub view Mark(breath: Int, par: Int) {
  label = if records.earns_feather(breath, par) { "won with the lightest touch" } else { "won" }

  <Icon name={icon(breath, par)} aria-label={label}/>
}
