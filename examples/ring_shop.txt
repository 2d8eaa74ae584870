items gold, ore, ring, anvil
tags jewelry

buy ore: 9 gold -> 2 ore
craft ring [jewelry]: 3 ore -> 1 ring; needs 1 anvil
sell ring [jewelry]: 1 ring -> 12 gold
salvage ring: 1 ring -> 1 ore, 2 gold

perk Haggler: sell [jewelry] yields +10% gold
perk Miser: buy costs -1
