// How each person is dressed.
import ../cast { Person }

pub type Hat = bare | round | tall | cocked | bonnet | cap

pub data Costume {
  coat: Text,
  shirt: Text = "#fbf3df",
  legs: Text = "#54453c",
  skin: Text = "#f0c4a0",
  hair: Text = "#6b4226",
  hat: Hat = :bare,
  felt: Text = "#3d3440",
  scarf: Text = "#e9b949",
  size: F64 = 1.0,
  girth: F64 = 1.0,
  has_skirt: Bool = false,
  has_whiskers: Bool = false,
  has_spectacles: Bool = false,
}

pub fn Costume.of(person: Person) -> Costume {
  match person {
    :barnaby => Costume { coat: "#b5402f", hat: :round, girth: 1.2, has_whiskers: true }
    :crake => Costume {
      coat: "#45455c",
      hat: :tall,
      hair: "#d8d4cc",
      girth: 0.85,
      has_spectacles: true,
    }
    :wren => Costume {
      coat: "#2f7f9c",
      hat: :cap,
      felt: "#d9a036",
      scarf: "#e2604a",
      skin: "#c98f66",
      hair: "#33231c",
      size: 0.82,
      girth: 0.9,
      has_skirt: true,
    }
    :carrier => Costume {
      coat: "#a9814a",
      hat: :round,
      felt: "#6b5a3a",
      girth: 1.2,
      has_whiskers: true,
    }
    :constable => Costume {
      coat: "#2f4372",
      hat: :tall,
      felt: "#22304f",
      girth: 1.15,
      has_whiskers: true,
    }
    :boy => Costume { coat: "#5f8bb0", hat: :cap, felt: "#8a6a48", hair: "#c8682c", size: 0.66 }
    :parson => Costume {
      coat: "#2e2b36",
      hat: :round,
      scarf: "#fbf3df",
      hair: "#a8a29a",
      girth: 1.25,
    }
    :widow => Costume {
      coat: "#5b4a68",
      hat: :bonnet,
      scarf: "#b9b0c8",
      hair: "#d8d4cc",
      size: 0.88,
      has_skirt: true,
    }
    :landlady => Costume {
      coat: "#c06a7c",
      scarf: "#fbf3df",
      skin: "#b9805a",
      hair: "#2e2420",
      girth: 1.3,
      size: 0.95,
      has_skirt: true,
    }
    :fiddler => Costume {
      coat: "#3f8577",
      hat: :cap,
      scarf: "#e2604a",
      skin: "#d9a273",
      girth: 0.9,
    }
    :stranger => Costume {
      coat: "#8f8266",
      scarf: "#6f7f5a",
      skin: "#a56e4b",
      hair: "#cfc9bf",
      has_whiskers: true,
    }
  }
}
