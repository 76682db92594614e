// The rules that are on the wall at a first visit. Between them they show each form and shape.
import ./frame { Corner, Frame, upright }
import ./rule { Quantity, Rule }

pub const rules: List<Rule> = [
  Rule {
    id: 1,
    title: "Spindle speed",
    note: "Mild steel likes about 25 m/min on HSS. If the chips turn blue, slow down.",
    formula: "N = 1000 V/(pi D)",
    shape: :circular,
    quantities: [
      Quantity { symbol: "N", caption: "Spindle speed", unit: "rpm" },
      Quantity {
        symbol: "V",
        caption: "Cutting speed",
        unit: "m/min",
        low: "10",
        high: "200",
        useful_low: "20",
        useful_high: "60",
        example: "25",
        marks: "stainless = 15\nmild steel = 25\nbrass = 60\naluminium = 100",
      },
      Quantity {
        symbol: "D",
        caption: "Diameter",
        unit: "mm",
        low: "3",
        high: "150",
        useful_low: "6",
        useful_high: "40",
        example: "16",
      },
    ],
  },
  Rule {
    id: 2,
    title: "Shaft size for power",
    note: "Solid steel at 40 MPa in shear. Go up to the next stock size, and never down.",
    formula: "d = 106.7 (P/n)^(1/3)",
    frame: Frame {
      ..upright,
      top_left: Corner { x: 720, y: 530 },
      top_right: Corner { x: 1420, y: 530 },
    },
    quantities: [
      Quantity {
        symbol: "d",
        caption: "Shaft diameter",
        unit: "mm",
        marks: "6\n8\n10\n12\n16\n20\n25\n30\n40\n50\n60\n80\n100",
        taking: :larger,
      },
      Quantity {
        symbol: "P",
        caption: "Power",
        unit: "kW",
        low: "0.1",
        high: "100",
        useful_low: "0.5",
        useful_high: "7.5",
        example: "4",
      },
      Quantity {
        symbol: "n",
        caption: "Speed",
        unit: "rpm",
        low: "30",
        high: "3000",
        useful_low: "500",
        useful_high: "3000",
        example: "1400",
      },
    ],
  },
  Rule {
    id: 3,
    title: "Sheet for a closed tank",
    note: "The wall and both ends. Add a tenth for seams and offcuts.",
    formula: "A = pi D H + pi D^2/2",
    shape: :slanted,
    frame: Frame { ..upright, top_right: Corner { x: 1250, y: 750 } },
    quantities: [
      Quantity { symbol: "A", caption: "Sheet area", unit: "m²" },
      Quantity {
        symbol: "D",
        caption: "Diameter",
        unit: "m",
        low: "0.4",
        high: "2",
        example: "1.2",
      },
      Quantity { symbol: "H", caption: "Height", unit: "m", low: "0.5", high: "3", example: "1.8" },
    ],
  },
  Rule {
    id: 4,
    title: "Length of a brace",
    note: "Corner to corner. If both diagonals match, the frame is square.",
    formula: "c^2 = a^2 + b^2",
    quantities: [
      Quantity { symbol: "c", caption: "Diagonal", unit: "cm" },
      Quantity { symbol: "a", caption: "Width", unit: "cm", low: "0", high: "200", example: "90" },
      Quantity {
        symbol: "b",
        caption: "Height",
        unit: "cm",
        low: "0",
        high: "250",
        example: "120",
      },
    ],
  },
]
