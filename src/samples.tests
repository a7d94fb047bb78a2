// Buildings that several modules' tests use.
import ./building { Description, Fan, Opening }

// Air is blown into a corridor, and drawn through a door into a laboratory and out by its exhaust.
// Both rooms also leak to the outside.
pub fn suite() -> Description {
  Description {
    rooms: ["corridor", "lab"],
    openings: [
      Opening {
        name: "door",
        from: "corridor",
        to: "lab",
        coefficient: 20.0,
        open_coefficient: 1500.0,
        required: :forward,
      },
      Opening { name: "lobby", from: "corridor", to: "outside", coefficient: 30.0 },
      Opening { name: "window", from: "outside", to: "lab", coefficient: 5.0 },
    ],
    fans: [
      Fan { name: "corridor-supply", from: "outside", to: "corridor", flow: 190.0 },
      Fan { name: "lab-supply", from: "outside", to: "lab", flow: 300.0 },
      Fan { name: "exhaust", from: "lab", to: "outside", flow: 420.0 },
    ],
  }
}
