// Stock files, and rows for them, that several tests use.

pub const header = "gear,maker,model,size,owned,Height,Weight\n"

pub const two_suits = header
  + "Wetsuits,Tidewell,Breaker,S,2,160-170 cm,55-70 kg\n"
  + "Wetsuits,Tidewell,Breaker,M,3,170-180 cm,65-80 kg\n"

pub const packs = "gear,maker,model,size,owned,Torso,Hips\n"
  + "Packs,Fellgate,Ridge 50,S,5,16-17 in,26-31 in\n"
  + "Packs,Fellgate,Ridge 50,M,9,18-19 in,32-37 in\n"
  + "Packs,Fellgate,Ridge 50,L,6,20-21 in,38-43 in\n"
