# Canned beans: a store brand and a premium brand, in singles and packs.

ladder singles = 0.49 to 2.99 ending 9
ladder packs   = 1.49 to 9.99 ending .49 or .99, 10.99 to 19.99 ending .99

let beans   = 0.52   # what the supplier charges for a can
let organic = 0.71
let wrap    = 0.06

product store_can, store_low_salt, premium_can on singles
product store_4pack, premium_4pack on packs

# Minimum margins
margin store_can   >= 30% over beans
margin premium_can >= 35% over organic
margin store_4pack >= 22% over 4 * beans + wrap

# Both recipes sell at one price, and the premium brand stands clear of them.
store_low_salt = store_can
premium_can   >= store_can + 0.40
premium_4pack >= store_4pack * 140%

# A can in a pack is at least 10% cheaper than a single.
store_4pack / 4   <= store_can * 90%
premium_4pack / 4 <= premium_can * 90%

# What the shop across the road charges
premium_can <= 1.49
