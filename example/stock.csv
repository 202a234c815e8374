gear,maker,model,size,owned,Height,Weight,Torso,Hips,Weight with pack,Boot length
Wetsuits,Tidewell,Breaker,XS,3,152-165 cm,45-58 kg,,,,
Wetsuits,Tidewell,Breaker,S,6,162-173 cm,55-68 kg,,,,
Wetsuits,Tidewell,Breaker,M,10,170-180 cm,65-78 kg,,,,
Wetsuits,Tidewell,Breaker,L,8,176-188 cm,75-90 kg,,,,
Wetsuits,Tidewell,Breaker,XL,4,182-195 cm,87-104 kg,,,,
Wetsuits,Kelp Co,Otter,S,4,5'2"-5'8",115-150 lb,,,,
Wetsuits,Kelp Co,Otter,M,5,5'6"-6'0",140-180 lb,,,,
Wetsuits,Kelp Co,Otter,L,5,5'9"-6'3",165-210 lb,,,,
Wetsuits,Kelp Co,Otter,XXL,0,6'0"-6'6",215-260 lb,,,,
Wetsuits,Nordhav,Fjord,MS,2,160-172 cm,66-82 kg,,,,
Wetsuits,Nordhav,Fjord,MT,3,178-190 cm,65-80 kg,,,,
Wetsuits,Nordhav,Fjord,LS,2,168-180 cm,78-96 kg,,,,
Packs,Fellgate,Ridge 50,S,5,,,15-18 in,26-36 in,,
Packs,Fellgate,Ridge 50,M,9,,,17-20 in,29-40 in,,
Packs,Fellgate,Ridge 50,L,6,,,19-22 in,32-46 in,,
Packs,Alpenweg,Tour 55,Short,4,,,36-46 cm,62-100 cm,,
Packs,Alpenweg,Tour 55,Long,4,,,45-56 cm,74-120 cm,,
Packs,Fellgate,Cub 35,Youth,3,,,12-16 in,22-32 in,,
Snowshoes,Nordhav,Drift,22,8,,,,,35-70 kg,22-30 cm
Snowshoes,Nordhav,Drift,25,12,,,,,55-90 kg,24-34 cm
Snowshoes,Nordhav,Drift,30,7,,,,,75-115 kg,26-36 cm
Snowshoes,Fellgate,Lynx,Kids,5,,,,,40-90 lb,7.5-10.5 in
Snowshoes,Fellgate,Lynx,25,6,,,,,120-200 lb,9-13 in
Snowshoes,Fellgate,Lynx,36,2,,,,,180-300 lb,10-15 in
