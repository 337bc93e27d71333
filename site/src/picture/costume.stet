// How each person is dressed.
import ../cast { Person }

pub type Hat = bare | round | tall | cocked | bonnet | cap

pub data Costume {
  coat: Text,
  shirt: Text = "#fbf3df",
  legs: Text = "#54453c",
  skin: Text = "#f0c4a0",
  hair: Text = "#6b4226",
  hat: Hat = :bare,
  felt: Text = "#3d3440",
  scarf: Text = "#e9b949",
  size: F64 = 1.0,
  girth: F64 = 1.0,
  has_skirt: Bool = false,
  has_whiskers: Bool = false,
  has_spectacles: Bool = false,
}

pub fn Costume.of(person: Person) -> Costume {
  match person {
    :barnaby => Costume { coat: "#b5402f", hat: :round, girth: 1.2, has_whiskers: true }
  }
}
