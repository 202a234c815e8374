{
  "Shop 0, metric": [249596, 174731],
  "Shop 1, metric": [244189, 170944],
  "Shop 2, metric": [265477, 185842],
  "Shop 3, metric": [237835, 166495],
  "Shop 4, metric": [240620, 168440],
  "Shop 5, metric": [255108, 178578],
  "Shop 6, metric": [225327, 157737],
  "Shop 7, metric": [218118, 152688],
  "Shop 8, metric": [245797, 172072],
  "Shop 9, metric": [254708, 178298],
  "Shop 10, metric": [244579, 171214],
  "Shop 11, metric": [194395, 136090],
  "Shop 12, metric": [274984, 192499],
  "Shop 13, metric": [241491, 169056],
  "Shop 14, metric": [204888, 143433],
  "Shop 15, metric": [241586, 169596],
  "Shop 16, metric": [278171, 194726],
  "Shop 17, metric": [291160, 203815],
  "Shop 18, metric": [213652, 149557],
  "Shop 19, metric": [243155, 170210],
  "Shop 20, metric": [263684, 184589],
  "Shop 21, metric": [301403, 210983],
  "Shop 22, metric": [260658, 182463],
  "Shop 23, metric": [260688, 182493],
  "Shop 24, metric": [198865, 139210],
  "Shop 25, metric": [278898, 195243],
  "Shop 26, metric": [246872, 172817],
  "Shop 27, metric": [248657, 174062],
  "Shop 28, metric": [226452, 158517],
  "Shop 29, metric": [261652, 183157],
  "Shop 0, customary": [424130, 296900],
  "Shop 1, customary": [416453, 291518],
  "Shop 2, customary": [413823, 289683],
  "Shop 3, customary": [398310, 278820],
  "Shop 4, customary": [392740, 274930],
  "Shop 5, customary": [452436, 316716],
  "Shop 6, customary": [370571, 259406],
  "Shop 7, customary": [327780, 229455],
  "Shop 8, customary": [429564, 300699],
  "Shop 9, customary": [391565, 274100],
  "Shop 10, customary": [405443, 283823],
  "Shop 11, customary": [336374, 235469],
  "Shop 12, customary": [426617, 298637],
  "Shop 13, customary": [376059, 263244],
  "Shop 14, customary": [347736, 243426],
  "Shop 15, customary": [388930, 272260],
  "Shop 16, customary": [458230, 320770],
  "Shop 17, customary": [484010, 338810],
  "Shop 18, customary": [345755, 242030],
  "Shop 19, customary": [417025, 291925],
  "Shop 20, customary": [447776, 313451],
  "Shop 21, customary": [450536, 315386],
  "Shop 22, customary": [400557, 280392],
  "Shop 23, customary": [477228, 334068],
  "Shop 24, customary": [342907, 240037],
  "Shop 25, customary": [436125, 305295],
  "Shop 26, customary": [419930, 293960],
  "Shop 27, customary": [423787, 296662],
  "Shop 28, customary": [423616, 296536],
  "Shop 29, customary": [460930, 322660]
}
