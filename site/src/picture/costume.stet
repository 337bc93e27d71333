// How each person is dressed.
import ../cast { Person }

pub type Hat = bare | round | tall | cocked | bonnet | cap

pub data Costume {
  coat: Text,
  shirt: Text = "#fbf3df",
  legs: Text = "#54453c",
  skin: Text = "#f0c4a0",
  hair: Text = "#6b4226",
  hat: Hat = :bare,
  felt: Text = "#3d3440",
  scarf: Text = "#e9b949",
  size: F64 = 1.0,
  girth: F64 = 1.0,
  has_skirt: Bool = false,
  has_whiskers: Bool = false,
  has_spectacles: Bool = false,
}

pub fn Costume.of(person: Person) -> Costume {
  match person {
    :barnaby => Costume { coat: "#b5402f", hat: :round, girth: 1.2, has_whiskers: true }
    :crake => Costume {
      coat: "#45455c",
      hat: :tall,
      hair: "#d8d4cc",
      girth: 0.85,
      has_spectacles: true,
    }
    :wren => Costume {
      coat: "#2f7f9c",
      hat: :cap,
      felt: "#d9a036",
      scarf: "#e2604a",
      skin: "#c98f66",
      hair: "#33231c",
      size: 0.82,
      girth: 0.9,
      has_skirt: true,
    }
    :carrier => Costume {
      coat: "#a9814a",
      hat: :round,
      felt: "#6b5a3a",
      girth: 1.2,
      has_whiskers: true,
    }
    :constable => Costume {
      coat: "#2f4372",
      hat: :tall,
      felt: "#22304f",
      girth: 1.15,
      has_whiskers: true,
    }
    :captain => Costume {
      coat: "#27477f",
      legs: "#efe6d0",
      hat: :cocked,
      hair: "#a8481f",
      size: 1.04,
      girth: 1.3,
      has_whiskers: true,
    }
    :smith => Costume {
      coat: "#6b4a35",
      scarf: "#b5402f",
      skin: "#8f5d3f",
      hair: "#241a16",
      girth: 1.35,
      has_whiskers: true,
    }
    :goose_girl => Costume {
      coat: "#7f9c4f",
      hat: :bonnet,
      felt: "#fbf3df",
      hair: "#d9a036",
      size: 0.78,
      has_skirt: true,
    }
    :major => Costume {
      coat: "#a83232",
      hat: :cocked,
      hair: "#e8e4dc",
      girth: 1.45,
      has_whiskers: true,
    }
    :lady => Costume {
      coat: "#b48ac4",
      hat: :bonnet,
      felt: "#f3d3dc",
      scarf: "#fbf3df",
      has_skirt: true,
    }
    :lieutenant => Costume {
      coat: "#a83232",
      legs: "#efe6d0",
      hat: :cocked,
      size: 0.88,
      girth: 0.8,
    }
    :doctor => Costume {
      coat: "#6a3f78",
      scarf: "#8fd0c0",
      skin: "#dba880",
      hair: "#8d8a92",
      girth: 0.92,
      has_skirt: true,
      has_spectacles: true,
    }
    :publisher => Costume { coat: "#4f5f48", hat: :tall, girth: 1.4, has_spectacles: true }
    :boy => Costume { coat: "#5f8bb0", hat: :cap, felt: "#8a6a48", hair: "#c8682c", size: 0.66 }
    :parson => Costume {
      coat: "#2e2b36",
      hat: :round,
      scarf: "#fbf3df",
      hair: "#a8a29a",
      girth: 1.25,
    }
    :widow => Costume {
      coat: "#5b4a68",
      hat: :bonnet,
      scarf: "#b9b0c8",
      hair: "#d8d4cc",
      size: 0.88,
      has_skirt: true,
    }
    :landlady => Costume {
      coat: "#c06a7c",
      scarf: "#fbf3df",
      skin: "#b9805a",
      hair: "#2e2420",
      girth: 1.3,
      size: 0.95,
      has_skirt: true,
    }
    :fiddler => Costume {
      coat: "#3f8577",
      hat: :cap,
      scarf: "#e2604a",
      skin: "#d9a273",
      girth: 0.9,
    }
    :stranger => Costume {
      coat: "#8f8266",
      scarf: "#6f7f5a",
      skin: "#a56e4b",
      hair: "#cfc9bf",
      has_whiskers: true,
    }
  }
}
