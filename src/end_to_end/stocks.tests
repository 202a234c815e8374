// Stock files, and rows for them, that several tests use.

pub const header = "gear,maker,model,size,owned,Height,Weight\n"

pub const two_suits = header
  + "Wetsuits,Tidewell,Breaker,S,2,160-170 cm,55-70 kg\n"
  + "Wetsuits,Tidewell,Breaker,M,3,170-180 cm,65-80 kg\n"

pub const packs = "gear,maker,model,size,owned,Torso,Hips\n"
  + "Packs,Fellgate,Ridge 50,S,5,16-17 in,26-31 in\n"
  + "Packs,Fellgate,Ridge 50,M,9,18-19 in,32-37 in\n"
  + "Packs,Fellgate,Ridge 50,L,6,20-21 in,38-43 in\n"

// Its range is so wide that a child's size adds too little to get a row beside it.
pub const breaker_one = "Wetsuits,Tidewell,Breaker,One,10,150-200 cm,45-110 kg"

pub const adult_and_child =
  header + "{breaker_one}\n" + "Wetsuits,Tidewell,Minnow,6,10,110-120 cm,18-24 kg\n"

// Only the vests leave a gap between whole numbers.
pub const wetsuits_and_vests = adult_and_child
  + "Wetsuits,Tidewell,Minnow,8,10,120-130 cm,24-28 kg\n"
  + "Wetsuits,Tidewell,Minnow,10,0,130-140 cm,28-34 kg\n"
  + "Vests,Nordhav,Bob,S,4,150-190 cm,40-59 kg\n"
  + "Vests,Nordhav,Bob,M,4,150-190 cm,60-80 kg\n"

pub fn breaker_m(owned: Int) -> Text { "Wetsuits,Tidewell,Breaker,M,{owned},170-180 cm,65-78 kg" }

// The charts' lines for a stock whose sizes all have the ranges of `breaker_m`.
pub const one_box_lines: List<Text> = [
  "Wetsuits, metric: 1 row by 1 column, covering 100% of what the stock fits",
  "Wetsuits, customary: 1 row by 1 column, covering 83% of what the stock fits",
]

// Options that give each size of `packs` a sheet, and the lines that a run then prints.
pub const sheet_per_pack = "--sheets 3 --rows 1 --columns 1 --close-gaps"

pub const sheet_per_pack_lines: List<Text> = [
  "Packs, metric: 3 sheets, covering 72% of what the stock fits",
  "  Sheet 1, Torso under 45 cm: 1 row by 1 column",
  "  Sheet 2, Torso 45 to under 50 cm: 1 row by 1 column",
  "  Sheet 3, Torso 50 cm or more: 1 row by 1 column",
  "Packs, customary: 3 sheets, covering 99% of what the stock fits",
  "  Sheet 1, Torso under 17.5 in: 1 row by 1 column",
  "  Sheet 2, Torso 17.5 to under 19.5 in: 1 row by 1 column",
  "  Sheet 3, Torso 19.5 in or more: 1 row by 1 column",
]
