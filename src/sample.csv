day,direction,party,lot,litres,strength,wrong_day,wrong_direction,wrong_party,wrong_lot,wrong_litres,wrong_strength,lesson
2,receipt,Filling store,26/1041,4875,63.5,,,,,4857,,"The last two digits changed places. When two figures differ by a multiple of nine, suspect a swap."
3,removal,Carrick Blenders,14/0388,2460,58.2,,,Carrick Bottlers,,,,"These are two firms with two bonds. Spirit booked to the wrong one is never signed for."
4,receipt,Glen Orrin Bond,19/2207,1980.5,61.8,,,,,,68.1,"68.1% is a likely strength for new make, but not for a cask that's seven years old."
6,removal,Bottling hall,12/0915,3120,54.6,,,,,312,,"A lost nought leaves over 1,500 LPA on the books that has already been bottled."
9,receipt,Bottling hall,12/0915,184.5,54.6,,removal,,,,,"The hall nearly always takes spirit out. This is the end of a run coming back."
10,receipt,Filling store,26/1058,5010,63.4,,,,,,63.5,"Casks are filled at 63.5% so often that the hand writes it unasked."
11,removal,Laboratory,16/0472,0.7,59.9,,,,,7,,"A sample is one bottle. Seven litres would be a very thorough tasting."
12,removal,Ardlussa Bond,15/0663,7425,57.1,,,,15/0636,,,"The balance isn't touched, but two lots will be wrong at the stocktake."
13,receipt,Kilbrannan Cooperage,18/1190,248,60.3,,,,,250,,"250 litres is what a hogshead holds when it's full. Book what was dipped."
17,removal,Carrick Blenders,14/0391,2380,58,16,,,,,,"The lorry was booked for the 16th, but the spirit left on the 17th."
18,receipt,Filling store,26/1073,4690,63.5,,,,,4960,,"Both are ordinary sizes for a filling, so nothing looks amiss."
19,removal,Warehouse No. 5,17/0824,1535,60.7,,receipt,,,,,"It's a receipt in No. 5's ledger, and a removal in ours. The balance is out by twice the amount."
20,removal,Visitor centre,09/0117,52.5,51.3,,,,,,57.3,"A hurried 1 is easily read as a 7."
23,receipt,Glen Orrin Bond,19/2270,2015,61.2,,,,19/2207,,,"That's the lot that Glen Orrin sent on the 4th, copied from higher up the page."
25,removal,Bottling hall,12/0921,3368,54.1,,,,,3386,,"Eighteen litres hardly shows in the balance, so only the slip can tell you."
30,receipt,Filling store,26/1096,4935,63.6,,,,,3138.66,,"That's the slip's pure alcohol, entered as bulk litres. The strength was applied twice."
