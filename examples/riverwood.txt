# A small town's economy. It has a loop, which needs two perks at once.
items gold, iron ore, iron ingot, pelt, leather strip, dagger, hammer
tags smithing, weapons

buy iron ore: 7 gold -> 1 iron ore
buy pelt: 12 gold -> 1 pelt
buy dagger [weapons]: 70 gold -> 1 dagger

craft ingots [smithing]: 3 iron ore -> 2 iron ingot
craft strips: 1 pelt -> 4 leather strip
craft dagger [smithing, weapons]: 3 iron ingot, 2 leather strip -> 1 dagger; needs 1 hammer

salvage dagger [weapons]: 1 dagger -> 1 iron ingot

sell ingot: 1 iron ingot -> 5 gold
sell dagger [weapons]: 1 dagger -> 25 gold

perk Haggler: sell yields +20% gold
perk Regular: buy costs -15% gold
perk Smelter: craft ingots yields +1
perk Scrapper: salvage [weapons] yields +1 iron ingot

exclusive Haggler, Regular
