// The packet's faded inks.

pub const paper = "#f1e6c8"
pub const black = "#3a3226"
pub const gold = "#cfa24a"
pub const sand = "#ecd596"

// Each variety of cabbage is printed in its own colors.
pub data Variety {
  name: Text,
  accent: Text,
  sea: Text,
  wave: Text,
  leaves: List<Text>,  // the outer ones, the inner ones and the heart
  shade: Text,
}

pub const varieties: List<Variety> = [
  Variety {
    name: "Late Savoy",
    accent: "#ad4a36",
    sea: "#d3ddc8",
    wave: "#5f8c88",
    leaves: ["#7f9f62", "#a7bd76", "#dce0a0"],
    shade: "#27422c",
  },
  Variety {
    name: "January King",
    accent: "#9a4652",
    sea: "#e0e0c6",
    wave: "#7b9590",
    leaves: ["#6f9a8b", "#98b88f", "#d6e0ad"],
    shade: "#22403f",
  },
  Variety {
    name: "Red Drumhead",
    accent: "#426b5a",
    sea: "#d5dfcc",
    wave: "#62908a",
    leaves: ["#a398a8", "#b78fa0", "#ddb1b5"],
    shade: "#432742",
  },
  Variety {
    name: "Early Oxheart",
    accent: "#3e607c",
    sea: "#d2ded3",
    wave: "#64889a",
    leaves: ["#94a357", "#b9c172", "#e9e3a4"],
    shade: "#384322",
  },
]
